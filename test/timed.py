"""Compares the built program's CPU time on two studies, which a slow or busy machine hardly changes."""
import json
import math
import os
import resource
import subprocess


def report(study, cpu_seconds=resource.RLIM_INFINITY):
    return subprocess.check_output(
        [os.environ["PROGRAM"], "-"],
        input=json.dumps(study),
        text=True,
        preexec_fn=lambda: resource.setrlimit(resource.RLIMIT_CPU, (cpu_seconds, cpu_seconds)),
    )


def allowance(quick_study):
    """Returns five times the CPU seconds that this study takes."""
    before = os.times().children_user
    report(quick_study)
    return math.ceil(5 * (os.times().children_user - before))
