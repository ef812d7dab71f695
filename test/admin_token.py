#!/usr/bin/env python3
"""The built server doesn't start without an admin's token of at least 16 bytes."""
import os
import subprocess

for token in [{}, {"ADMIN_TOKEN": "0123456789abcde"}]:
    settings = {name: value for name, value in os.environ.items() if name != "ADMIN_TOKEN"} | token
    ended = subprocess.run(os.environ["PROGRAM"], env=settings, capture_output=True, timeout=30)
    assert ended.returncode == 2 and b"ADMIN_TOKEN" in ended.stderr, ended
