#!/usr/bin/env python3
# More lines in the schedule mustn't multiply what a survey costs. Each case is compared with a plain
# survey of the same tree, in processor time, so a slow or busy machine makes little difference.
import datetime
import os
import shutil

from harness import expect_time, make_files, measure

YEARS = range(2007, 2027)
SEARCHING_RULES = [
    "keep 40 years after year end: {client}/{year}/**/pension*",
    "keep 40 years after year end: {client}/**/{year}/**/pension*",
    "keep 40 years after closing: **/{client}/**/pension*",
    "keep 40 years after year end: {client}/**/*{year}*",
    "hold: **/document 7.pdf",
]


def survey_cost(tree, lines):
    with open("schedule", "w") as schedule:
        schedule.write("\n".join(["keep 7 years after year end: {client}/{year}", *lines]))
    return measure(tree, "schedule", exit_codes=[0, 1])


def expect_near(case, cost, plain):
    expect_time(case, cost, plain, factor=5)
    assert cost.kilobytes < 3 * plain.kilobytes, f"{case}: {cost.kilobytes} kB, from {plain.kilobytes}"


def expect_cheap(tree, plain_lines, cases):
    plain = survey_cost(tree, plain_lines)
    for lines in cases:
        expect_near(f"{tree}, with {lines[-1]}", survey_cost(tree, plain_lines + lines), plain)


def try_links(tree, links):
    """Every year of 100 clients has these links, and can reach one large library by them."""
    make_files(f"{tree}/library", 20_000)
    for day in range(5000):
        open(f"{tree}/library/{datetime.date(2014, 1, 1) + datetime.timedelta(day)}.pdf", "w").close()
    for client in range(100):
        for year in YEARS:
            folder = f"{tree}/client {client}/{year}"
            make_files(folder, 1)
            for name, target in links.items():
                os.symlink(target(client, year), f"{folder}/{name}")
    clients = [f"year end 31 March: client {client}" for client in range(100)]
    expect_cheap(tree, clients, [[rule] for rule in SEARCHING_RULES])
    shutil.rmtree(tree)


LIBRARY = {"library": lambda client, year: "../../library"}
PRIOR = {"prior": lambda client, year: f"../{max(year - 1, YEARS[0])}"}
NEXT = {"following": lambda client, year: f"../{min(year + 1, YEARS[-1])}"}
PARTNER = {"partner": lambda client, year: f"../../client {client ^ 1}"}

try_links("prior years", LIBRARY | PRIOR)
try_links("years both ways", LIBRARY | PRIOR | NEXT)
try_links("partners", LIBRARY | PARTNER)

# An outside index links back to every document. Many links to it mustn't cost much more than one.
make_files("indexed/library", 20_000)
os.makedirs("outside/index")
for name in os.listdir("indexed/library"):
    os.symlink(f"../../indexed/library/{name}", f"outside/index/{name}")
os.symlink("../outside/index", "indexed/index")
with_one_link = survey_cost("indexed", [])
for number in range(2000):
    os.makedirs(f"outside/{number}")
    os.symlink("../index", f"outside/{number}/index")
    os.symlink(f"../outside/{number}", f"indexed/{number}")
expect_near("indexed", survey_cost("indexed", []), with_one_link)

# Many clients, each with a few small folders.
CLIENTS = 6000
for client in range(CLIENTS):
    for year in YEARS[:4]:
        make_files(f"many/client #{client}/{year}", 2)

# Each kind of line, and how many clients have one. A ** or ignore line is tried on every name.
KINDS = [
    ("year end 31 March: client #N", CLIENTS),
    ("year end 31 March, closed 2019-06-30: client #N", CLIENTS),
    ("keep forever: client #N/2007", 1000),
    ("keep forever: client ?N/gone", 1000),
    ("hold: client #N", 1000),
    ("keep forever: **/client #N/2007", 100),
    ("hold: **/client #N", 100),
    ("ignore: document N.*", 100),
]
cases = [[line.replace("N", str(client)) for client in range(count)] for line, count in KINDS]
expect_cheap("many", [], cases)
