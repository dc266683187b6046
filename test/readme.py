#!/usr/bin/env python3
"""Pastes README.md's example into bash, and expects the replies that it shows."""
import os
import re
import shlex
import subprocess
from pathlib import Path

readme = (Path(__file__).resolve().parent.parent / "README.md").read_text(encoding="utf-8")
readme = readme.replace("7070", os.environ["PORT"])


def blocks(language):
    return re.findall(rf"^```{language}\n(.*?)^```", readme, re.DOTALL | re.MULTILINE)


# The server is already built. `timeout` stops it if the example doesn't get that far.
start, *rest = blocks("bash")
start = start.replace("stet build\n", "")
start = start.replace("tmp/main", "timeout 60 " + shlex.quote(os.environ["PROGRAM"]))

shell = subprocess.Popen(
    ["timeout", "90", "bash"],
    env={**os.environ, "TMPDIR": os.getcwd()},
    stdin=subprocess.PIPE,
    stdout=subprocess.PIPE,
    encoding="utf-8",
)
shell.stdin.write(start)
shell.stdin.flush()
assert shell.stdout.readline().startswith("listening"), "the server didn't start"
replies, _ = shell.communicate("".join(rest))
assert replies == "".join(blocks("json")), replies
