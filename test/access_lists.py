#!/usr/bin/env python3
"""Checks on a real disk that the built program, $PROGRAM, gives folders their access lists back."""
import errno
import os
import struct
import subprocess
import sys
from pathlib import Path

ACCESS, DEFAULT = "system.posix_acl_access", "system.posix_acl_default"


def list_for(colleague):
    """user::rwx user:colleague:rwx group::--- mask::rwx other::---, as Linux stores it."""
    nobody = 0xFFFFFFFF
    entries = [(1, 7, nobody), (2, 7, colleague), (4, 0, nobody), (16, 7, nobody), (32, 0, nobody)]
    return struct.pack("<I", 2) + b"".join(struct.pack("<HHI", *entry) for entry in entries)


def add_files(building, paths):
    for path in paths:
        (building / path).parent.mkdir(parents=True, exist_ok=True)
        (building / path).write_text(path)


def snapshot():
    return {
        path: (path.stat().st_mode, {name: os.getxattr(path, name) for name in os.listxattr(path)})
        for path in Path("all").glob("*/**/*")
    }


def reshape(*arguments):
    subprocess.run([os.environ["PROGRAM"], *arguments, "all"], stdout=subprocess.DEVNULL, check=True)


Path("outline").write_text("Financials = finances\n  Invoices = bills\nInsurance = policies\n")
add_files(Path("all/Oak"), ["Finances/pay.xlsx", "Finances/Bills/a.pdf"])
try:
    os.setxattr("all/Oak/Finances", ACCESS, list_for(1234))
except OSError as failure:
    if failure.errno != errno.ENOTSUP:
        raise
    print("skipped, since this disk has no access lists")
    sys.exit()

before = snapshot()
reshape("apply", "--no-questions", "outline")
assert not Path("all/Oak/Finances").exists()
reshape("undo")
after = snapshot()
assert after == before, [str(path) for path in before | after if before.get(path) != after.get(path)]
