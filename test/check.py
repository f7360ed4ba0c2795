#!/usr/bin/env python3
# Checking a list should take about as long as the report, whatever the list's shape. They're compared
# in processor time, so a slow or busy machine makes little difference.
import collections
import os
import shutil

from harness import expect_time, measure

COUNT = 40_000

with open("schedule", "w") as schedule:
    schedule.write("keep 7 years after year end: {client}/{year}\nyear end 31 March: Acme\n")
    schedule.write("keep forever: Acme/2010/deeds\n")


def run(*options, exit_code=0):
    cost = measure("clients", "schedule", "--on", "2024-06-01", *options, exit_codes=[exit_code])
    with open("output") as output:
        return output.readlines(), cost


def expect_check(rows, statuses, exit_code):
    with open("list.csv", "w") as approved:
        approved.writelines(rows)
    verdicts, cost = run("--check", "list.csv", exit_code=exit_code)
    assert collections.Counter(row.split(",")[1] for row in verdicts[1:]) == statuses
    expect_time(statuses, cost, report_cost, factor=3)


# One folder has all the rows, and each of them links into the one before it.
os.makedirs("clients/Acme/2010/deeds")
for number in range(COUNT):
    os.mkdir(f"clients/Acme/2010/{number}")
    open(f"clients/Acme/2010/{number}/a.pdf", "w").close()
    os.symlink(f"../{max(number - 1, 0)}/a.pdf", f"clients/Acme/2010/{number}/prior")

_, report_cost = run()
listed, _ = run("--list")
expect_check(listed, {"clear": COUNT}, 0)

# Without the last row, each in turn is needed.
last = f"./Acme/2010/{COUNT - 1}/,"
expect_check([row for row in listed if not row.startswith(last)], {"needed": COUNT - 1}, 1)
shutil.rmtree("clients")
