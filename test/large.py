#!/usr/bin/env python3
# Surveys a large practice, in which every year links to one library, and a very deep folder.
import os
import subprocess

from harness import make_files

CLIENTS, YEARS, FILES_A_YEAR, LIBRARY_FILES, DEPTH = 100, range(2007, 2027), 20, 20_000, 500


def open_deep_folder(above):
    folder = os.open(above, os.O_RDONLY)
    for _ in range(DEPTH):
        os.mkdir("ten letters", dir_fd=folder)
        inner = os.open("ten letters", os.O_RDONLY, dir_fd=folder)
        os.close(folder)
        folder = inner
    return folder


lines = [
    "keep 7 years after year end: {client}/{year}",
    "keep 40 years after year end: {client}/{year}/**/pension*",
    "keep forever: library",
    "hold: **/client 7",
]
make_files("clients/library", LIBRARY_FILES)
for client in range(CLIENTS):
    lines.append(f"year end 31 March: client {client}")
    for year in YEARS:
        make_files(f"clients/client {client}/{year}", FILES_A_YEAR)
        os.symlink("../../library", f"clients/client {client}/{year}/library")
with open("schedule", "w") as schedule:
    schedule.write("\n".join(lines))

# The paths of this file and these links are longer than any that the system accepts whole.
os.mkdir("outside")
os.symlink(os.path.abspath("outside"), "clients/library/more")
folder = open_deep_folder("outside")
os.symlink(os.path.abspath("clients/client 2/2007/document 0.pdf"), "back", dir_fd=folder)
folder = open_deep_folder("clients/client 0/2007")
os.close(os.open("pension", os.O_CREAT | os.O_WRONLY, dir_fd=folder))
os.symlink(os.path.abspath("clients/client 1/2007/document 0.pdf"), "pension deed", dir_fd=folder)

command = [os.environ["PROGRAM"], "clients", "schedule", "--on", "2027-01-08"]
report = subprocess.run(command, capture_output=True, text=True, check=True, timeout=60).stdout
subprocess.run(["rm", "-rf", "clients", "outside"], check=True)

due = {line.split(" files  ")[1] for line in report.split("\n\n")[1].splitlines()[1:]}
expected = {f"client {c}/{year}/" for c in range(CLIENTS) if c != 7 for year in range(2007, 2020)}
assert due == expected - {"client 0/2007/", "client 1/2007/", "client 2/2007/"}, due ^ expected
