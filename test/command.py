"""Runs the built command, for the scripts in this folder."""
import json
import os
import subprocess
import tempfile
from pathlib import Path


def review(code, example, *options, cpu_seconds=None):
    """Gives the command code.py and example.json, in a folder of their own. The example may be JSON already."""
    command = [os.environ["PROGRAM"], "code.py", "example.json", *map(str, options)]
    if cpu_seconds:
        command = ["sh", "-c", f'ulimit -t {cpu_seconds}; exec "$@"', "sh", *command]
    with tempfile.TemporaryDirectory(dir=".") as folder:
        Path(folder, "code.py").write_text(code, encoding="utf-8")
        Path(folder, "example.json").write_text(example if isinstance(example, str) else json.dumps(example), encoding="utf-8")
        return subprocess.run(command, cwd=folder, capture_output=True, encoding="utf-8")
