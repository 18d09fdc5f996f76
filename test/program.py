"""Starts the built program for the scripts here, and reads what it prints."""
import csv
import io
import json
import math
import os
import pathlib
import resource
import subprocess


def run(study, *options, exit_codes=(0,), cpu_seconds=None):
    """Returns what the program prints. It has to end with one of these codes, within that CPU time."""

    def limit_cpu():
        if cpu_seconds is not None:
            resource.setrlimit(resource.RLIMIT_CPU, (cpu_seconds, cpu_seconds))

    result = subprocess.run(
        [os.environ["PROGRAM"], "-", *options],
        input=json.dumps(study),
        text=True,
        stdout=subprocess.PIPE,
        preexec_fn=limit_cpu,
    )
    assert result.returncode in exit_codes, result
    return result.stdout


def csv_rows(study, *options):
    """Returns a row for each step, whether or not a set passes."""
    return list(csv.DictReader(io.StringIO(run(study, "--csv", *options, exit_codes=(0, 1)))))


def allowance(quick_study):
    """Returns five times the CPU seconds that this study takes, which a busy machine hardly changes."""
    before = os.times().children_user
    run(quick_study)
    return math.ceil(5 * (os.times().children_user - before))


def saved_report(name):
    return pathlib.Path(__file__).with_name(f"{name}_report.txt").read_text()
