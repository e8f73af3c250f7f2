#!/usr/bin/env python3
"""slow/limit.py SERVER FETCH

Runs test/limit.py on optimized builds, and checks too that each case is over in time.
"""
import os
import socket
import subprocess
import sys
import tempfile
from pathlib import Path

SERVER, FETCH = map(os.path.abspath, sys.argv[1:])
SCRIPT = Path(__file__).resolve().parent.parent / "test/limit.py"

with socket.create_server(("127.0.0.1", 0)) as spare:
    port = spare.getsockname()[1]
with tempfile.TemporaryDirectory() as folder:
    os.symlink(FETCH, f"{folder}/fetch")
    env = {"PROGRAM": SERVER, "BIN": folder, "PORT": str(port), "OPTIMIZED": "1"}
    subprocess.run([sys.executable, "-B", SCRIPT], cwd=folder, env=env, check=True)
