#!/usr/bin/env python3
"""Checks the whole report on the tuning study against the one that flying every step gave."""
from program import run, saved_report
from two_hours_study import STUDY

report = run(STUDY)
assert report == saved_report("two_hours"), report
