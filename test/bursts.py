#!/usr/bin/env -S python3 -B
"""Sends a held project a crowd of each kind of write all at once, with another project's among it."""
from crowding import check_each_kind

check_each_kind(is_paced=False)
