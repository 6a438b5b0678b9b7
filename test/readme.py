#!/usr/bin/env python3
"""Runs README.md's examples in order, on a free port, and compares any output that it shows."""
import os
import pathlib
import re
import subprocess
import textwrap

from program import PROGRAM, running

PROJECT = pathlib.Path(__file__).resolve().parent.parent


def examples():
    """Yields each command, and the output that's shown below it."""
    page = (PROJECT / "README.md").read_text().replace(":8620", f":{os.environ['PORT']}")
    for command, shown in re.findall(r"^    \$ (.*)\n((?:\n?    [^$].*\n)*)", page, re.MULTILINE):
        yield command, textwrap.dedent(shown)


os.mkdir("tmp")
os.symlink(PROGRAM, "tmp/main")
os.symlink(PROJECT / "examples", "examples")
(serve, _), *others = examples()
assert sum(shown != "" for _, shown in others) == 2, others
with running(serve.split()) as server:
    assert server.stdout.readline().startswith(b"listening on ")
    for command, shown in others:
        output = subprocess.check_output(["bash", "-o", "pipefail", "-c", command], text=True, timeout=60)
        assert shown in ("", output), (command, output)
