#!/usr/bin/env python3
"""Runs the example under "Running a night" in README.md, and checks that it prints what's shown.
Only the program's path and the port are changed.
"""
import re
import subprocess
import textwrap
from pathlib import Path

from harness import PORT

readme = (Path(__file__).resolve().parent.parent / "README.md").read_text()
example = readme.split("## Running a night")[1].split("\n#")[0].replace("7000", str(PORT))
start, helper, *night = map(textwrap.dedent, re.findall(r"(?:^    .*\n)+", example, re.MULTILINE))

lines = "".join(night).splitlines()
commands = [line.removeprefix("$ ") for line in lines if line.startswith("$ ")]
replies = [line for line in lines if not line.startswith("$ ")]
assert "verdict=out_of_reach" in replies[-1], "the example doesn't end with a call"

start = start.removeprefix("stet build\n").replace("tmp/main", 'exec "$PROGRAM"')
server = subprocess.Popen(["bash", "-c", start], stdout=subprocess.PIPE, stderr=subprocess.DEVNULL)
try:
    assert server.stdout.readline().startswith(b"listening on"), "the server didn't start"
    script = helper + "\n".join(commands)
    printed = subprocess.check_output(["bash", "-c", script], text=True, timeout=120)
    assert printed.splitlines() == replies, printed
finally:
    server.kill()
    server.wait()
