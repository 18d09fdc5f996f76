#!/usr/bin/env python3
"""Checks the whole report on the tuning study against the one that flying every step gave."""
import json
import os
import pathlib
import subprocess

from two_hours_study import STUDY

report = subprocess.check_output([os.environ["PROGRAM"], "-"], input=json.dumps(STUDY), text=True)
expected = pathlib.Path(__file__).with_name("two_hours_report.txt").read_text()
assert report == expected, report
