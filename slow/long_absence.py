#!/usr/bin/env python3
"""Leaves pictures for more than a minute, which is as far as Chromium will catch up in one go.

It takes three minutes. Run it as `PROGRAM=$PWD/tmp/main slow/long_absence.py`.
"""
import contextlib
import pathlib
import sys
import tempfile

sys.dont_write_bytecode = True
sys.path.insert(0, str(pathlib.Path(__file__).resolve().parent.parent / "test"))
import chromium
from browser import STAIRS, check_coming_back

with tempfile.TemporaryDirectory() as folder, contextlib.chdir(folder), chromium.new_tab() as tab:
    check_coming_back(tab, STAIRS, speed=0.5, leaves=2, returns=42, is_looping=False)
    check_coming_back(tab, STAIRS, speed=1, leaves=20, returns=95)
