"""Runs the built program with a limit on its CPU time, which a busy machine doesn't use up."""
import json
import os
import resource
import subprocess


def report(study, cpu_seconds):
    return subprocess.check_output(
        [os.environ["PROGRAM"], "-"],
        input=json.dumps(study),
        text=True,
        preexec_fn=lambda: resource.setrlimit(resource.RLIMIT_CPU, (cpu_seconds, cpu_seconds)),
    )
