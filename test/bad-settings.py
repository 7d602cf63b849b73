#!/usr/bin/env python3
"""The built server doesn't start with a setting that's missing or wrong, and says which it is."""
import os
import subprocess

from service import SETTINGS

for name, value in [("ADMIN_TOKEN", None), ("ADMIN_TOKEN", "x" * 15), ("PLANT_LAT", None), ("PLANT_LON", "181")]:
    settings = {each: text for each, text in {**SETTINGS, name: value}.items() if text is not None}
    ended = subprocess.run([os.environ["PROGRAM"]], env=settings, capture_output=True, text=True, timeout=60)
    assert ended.returncode == 2 and name in ended.stderr, (name, value, ended)
