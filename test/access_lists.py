#!/usr/bin/env python3
"""Checks on a real disk that the built program, $PROGRAM, gives folders their access lists back."""
import errno
import os
import random
import struct
import subprocess
import sys
from pathlib import Path

ACCESS, DEFAULT = "system.posix_acl_access", "system.posix_acl_default"


def list_for(colleague):
    """user::rwx user:colleague:rwx group::--- mask::rwx other::---, as Linux stores it."""
    nobody = 0xFFFFFFFF
    entries = [(1, 7, nobody), (2, 7, colleague), (4, 0, nobody), (16, 7, nobody), (32, 0, nobody)]
    return struct.pack("<I", 2) + b"".join(struct.pack("<HHI", *entry) for entry in entries)


def add_files(building, paths):
    for path in paths:
        (building / path).parent.mkdir(parents=True, exist_ok=True)
        (building / path).write_text(path)


def snapshot():
    return {
        path: (path.stat().st_mode, {name: os.getxattr(path, name) for name in os.listxattr(path)})
        for path in Path("all").glob("*/**/*")
    }


def reshape(*arguments):
    subprocess.run([os.environ["PROGRAM"], *arguments, "all"], stdout=subprocess.DEVNULL, check=True)


Path("outline").write_text("Financials = finances\n  Invoices = bills\nInsurance = policies\n")
add_files(Path("all/Oak"), ["Finances/pay.xlsx", "Finances/Bills/a.pdf"])
try:
    os.setxattr("all/Oak/Finances", ACCESS, list_for(1234))
except OSError as failure:
    if failure.errno != errno.ENOTSUP:
        raise
    print("skipped, since this disk has no access lists")
    sys.exit()

# Each of these buildings has a split, a merge and a rename. It's private itself, so nothing is held.
# A folder with no list of its own mustn't return with its parent's default one.
chance = random.Random(1)
for index in range(40):
    building = Path("all", f"{index + 1} Elm Street")
    add_files(building, [
        "Finances/pay.xlsx", "Finances/Bills/Old/a.pdf", "Insurance/Claims/b.pdf", "Misc/Policies/Claims/c.pdf",
    ])
    for folder in sorted(building.glob("**/")):
        for name in [ACCESS, DEFAULT]:
            if chance.random() < 0.5:
                os.setxattr(folder, name, list_for(chance.randrange(1000, 2000)))
    building.chmod(0o700)

before = snapshot()
reshape("apply", "--no-questions", "outline")
assert not Path("all/Oak/Finances").exists()
reshape("undo")
after = snapshot()
assert after == before, [str(path) for path in before | after if before.get(path) != after.get(path)]

# A folder returns with the list that it had, though someone has taken that away since the run.
add_files(Path("all/Oak"), ["Policies/d.pdf"])
os.setxattr("all/Oak/Policies", ACCESS, list_for(1234))
before = snapshot()
reshape("apply", "--no-questions", "outline")
os.removexattr("all/Oak/Insurance", ACCESS)
reshape("undo")
assert snapshot() == before
