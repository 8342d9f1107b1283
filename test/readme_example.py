#!/usr/bin/env python3
"""Types README.md's example into bash with the built program, $PROGRAM, and compares what it prints."""
import os
import re
import subprocess
from pathlib import Path

readme = (Path(__file__).resolve().parent.parent / "README.md").read_text()
section = readme.split("\n## Using it\n")[1].split("\n## ")[0]
session = "".join(line[4:] + "\n" for line in section.splitlines() if line.startswith("    "))

COMMAND = re.compile(r"^\$ (.*<<END\n(?:.*\n)*?END|.*)\n", re.MULTILINE)
REPLY = re.compile(r"(?<=^  > ).*", re.MULTILINE)

build, *commands = COMMAND.findall(session)
assert build == "stet release -o out/reshape", build
Path("out").mkdir()
Path("out/reshape").symlink_to(os.environ["PROGRAM"])

typed = "".join(reply + "\n" for reply in REPLY.findall(session))
shell = ["bash", "-ec", "\n".join(commands)]
printed = subprocess.run(shell, input=typed, stdout=subprocess.PIPE, text=True, check=True).stdout

# It's the terminal that shows a reply, so there's none in the output.
assert printed == REPLY.sub("", COMMAND.sub("", session)), printed
