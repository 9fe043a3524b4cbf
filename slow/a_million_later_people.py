#!/usr/bin/env python3
"""Runs test/later_people.py's check with a million later visitors, which takes over a minute."""
import os
import sys

sys.path.insert(0, os.path.join(os.path.dirname(os.path.abspath(__file__)), "..", "test"))
from harness import event
from later_people import DAY, FIRST_DAY, check_first_day

check_first_day("256M", (
    event(name, "visitor", f"v{n}", FIRST_DAY + DAY + n + delay)
    for n in range(1_000_000)
    for name, delay in [("land", 0), ("join", 60)]
))
