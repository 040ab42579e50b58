#!/usr/bin/env python3
"""Sends each of crowds.py's crowds all at once, with another project's requests among it."""
import sys

sys.dont_write_bytecode = True
import crowds

crowds.check_each_kind(is_paced=False)
