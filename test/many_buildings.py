#!/usr/bin/env python3
"""Reshapes hundreds of buildings with the built program, $PROGRAM, checks each file, and undoes it all."""
import os
import random
import subprocess
import sys
from pathlib import Path

BUILDING_COUNT = int(sys.argv[1]) if len(sys.argv) > 1 else 200
APARTMENT_COUNT = int(sys.argv[2]) if len(sys.argv) > 2 else 3

OUTLINE = """\
Financials = finances
  Invoices = bills [documents]
  Reports
Maintenance = repairs
  Inspections [documents]
  Reports
Units = apartments
  Unit {number}
    Lease [documents]
    Photos = pics [pictures]
"""

# For each standard place, the ways in which managers file it. Only an answer can settle "Reports".
HABITS = {
    "Financials/Invoices": ["Bills", "Finaces/Invioces", "Misc/invoices", "Repairs/Bills"],
    "Maintenance/Inspections": ["Inspectons", "Maintanence/inspection", "Maintenance/Inspections"],
    "Maintenance/Reports": ["Reports", "reprots", "Repairs/Reports"],
}
APARTMENT_HABITS = {
    "Units/Unit {}/Lease": ["Leases/Apt {}", "Apt {}/lease", "Apartments/{}/Leses", "unit{} lease"],
    "Units/Unit {}/Photos": ["Apt #{} pics", "Units/{}/Photos", "Pics/Appartment {}"],
}

# Beside any other sort of its number, a tenant's folder would be asked about.
TENANT_HABITS = {
    "Units/Unit {}/Lease": ["Apt {} (Núñez)/Lease", "Apartments/{} - Núñez/Leses"],
    "Units/Unit {}/Photos": ["Apt {} (Núñez)/Pics", "Units/{} Núñez/Pics"],
}


def reshape(*arguments, typed=""):
    command = [os.environ["PROGRAM"], *arguments, "all"]
    return subprocess.run(command, input=typed, stdout=subprocess.PIPE, text=True, check=True).stdout


def change_times():
    return {path: path.stat().st_ctime_ns for path in Path("all").rglob("*")}


def snapshot():
    return {path: (path.stat().st_mode, path.is_file() and path.read_text()) for path in Path("all").glob("*/**/*")}


chance = random.Random(1)
expected = {}
for index in range(BUILDING_COUNT):
    building = Path("all", f"{index + 1} Oak Street")
    moves = [(chance.choice(habits), place) for place, habits in HABITS.items()]
    for place, habits in (TENANT_HABITS if chance.random() < 0.3 else APARTMENT_HABITS).items():
        habit = chance.choice(habits)
        moves += [(habit.format(101 + n), place.format(101 + n)) for n in range(APARTMENT_COUNT)]
    for source, place in moves:
        name = "scan.jpg" if place.endswith("Photos") else "scan.pdf"
        (building / source).mkdir(parents=True, exist_ok=True)
        (building / source / name).write_text(f"{building}/{source}")
        expected[building / place / name] = f"{building}/{source}"

Path("outline").write_text(OUTLINE)
original = snapshot()
output = reshape("apply", "outline", typed="Maintenance/Reports\n")
assert output.count("Where does ") == 1, output
assert output.endswith(" 0 folders waiting\n"), output
found = {path: path.read_text() for path in Path("all").rglob("scan.*")}
assert found == expected, sorted(set(found.items()) ^ set(expected.items()))[:10]

before = change_times()
output = reshape("apply", "outline")
assert output.startswith(f"{BUILDING_COUNT} buildings: {BUILDING_COUNT} already in shape"), output
assert change_times() == before

output = reshape("undo")
assert output.endswith(" files put back, 0 held, 0 gone, 1 answer forgotten\n"), output[-200:]
assert snapshot() == original
