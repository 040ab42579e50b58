#!/usr/bin/env -S python3 -B
"""Sends a held project a crowd of each kind of write, as fast as the built server refuses them."""
from crowding import check_each_kind

check_each_kind(is_paced=True)
