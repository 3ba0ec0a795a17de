#!/usr/bin/env python3
"""Runs pages/refusals.mjs under Node 18 or later. That's NODE, or else the system's own."""
import os
import shutil
from pathlib import Path

node = os.environ.get("NODE") or shutil.which("node", path=os.defpath)
if node:
    os.execv(node, [node, Path(__file__).parent / "pages" / "refusals.mjs"])

Path(os.environ["SKIP_FILE"]).write_text("Node isn't installed. Set NODE to its path.")
