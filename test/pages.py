#!/usr/bin/env python3
"""Runs the pages' tests side by side under Node 18 or later. That's NODE, or else the system's own.
Each has its own folder, and its own port from PORT up."""
import os
import shutil
import subprocess
import sys
from pathlib import Path

TESTS = ["student", "staff", "presses", "refusals"]


def start(node, name, port):
    os.mkdir(name)
    settings = dict(os.environ, PORT=str(port), URL=f"http://127.0.0.1:{port}")
    script = Path(__file__).resolve().parent / "pages" / f"{name}.mjs"
    return subprocess.Popen([node, script], cwd=name, env=settings)


node = os.environ.get("NODE") or shutil.which("node", path=os.defpath)
if not node:
    Path(os.environ["SKIP_FILE"]).write_text("Node isn't installed. Set NODE to its path.")
    sys.exit()

runs = {name: start(node, name, port) for port, name in enumerate(TESTS, int(os.environ["PORT"]))}
failed = [f"pages/{name}.mjs" for name, run in runs.items() if run.wait() != 0]
if failed:
    sys.exit(f"These failed: {', '.join(failed)}")
