#!/usr/bin/env python3
# Tries denied permissions on a real disk. Root can read anything, so under root the program is run
# without the two capabilities that allow that. Modes then bind it as they do any file's owner.
import os
import shutil
import subprocess
import sys

OVERRIDES = "-dac_override,-dac_read_search"
BOUND_BY_MODES = []
if os.geteuid() == 0:
    BOUND_BY_MODES = ["setpriv", f"--bounding-set={OVERRIDES}", f"--inh-caps={OVERRIDES}"]

SCHEDULE = "keep 7 years after year end: {client}/{year}\nyear end 31 March: Acme\n"
FILES = ["2010/a", "2011/x/a", "2012/a", "2024/a"]
WARNING = "Warning: the survey couldn't look into"


def modes_are_enforced():
    os.close(os.open("probe", os.O_CREAT, 0))
    if BOUND_BY_MODES and not shutil.which("setpriv"):
        return False
    test = [*BOUND_BY_MODES, "sh", "-c", "! cat probe"]
    return subprocess.run(test, capture_output=True).returncode == 0


def snapshot():
    paths = [f"{top}/{name}" for top, folders, files in os.walk(".") for name in folders + files]
    return {path: (os.lstat(path).st_size, os.lstat(path).st_mtime_ns) for path in paths}


def survey(path, mode, more_lines="", options=("--on", "2027-01-08")):
    """Surveys the clients while one path has this mode, and checks that nothing is changed."""
    with open("schedule", "w") as schedule:
        schedule.write(SCHEDULE + more_lines)
    before, usual_mode = snapshot(), os.stat(path).st_mode
    os.chmod(path, mode)
    command = [*BOUND_BY_MODES, os.environ["PROGRAM"], "clients", "schedule", *options]
    try:
        result = subprocess.run(command, capture_output=True, text=True, timeout=60)
    finally:
        os.chmod(path, usual_mode)
    assert snapshot() == before
    return result


def section(result, heading):
    parts = [part for part in result.stdout.split("\n\n") if part.startswith(heading)]
    return [" ".join(row.split()) for part in parts for row in part.splitlines()[1:]]


def expect_report(result, due, attention, has_warning):
    assert result.returncode == (1 if attention else 0), result
    assert [row.split()[-1] for row in section(result, "Folders")] == due, result.stdout
    assert section(result, "Needs attention") == attention, result.stdout
    assert (WARNING in result.stdout) == has_warning, result.stdout


def expect_refusal(result, message):
    assert (result.returncode, result.stdout) == (2, "") and message in result.stderr, result


if not modes_are_enforced():
    with open(os.environ["SKIP_FILE"], "w") as skip:
        skip.write("this machine lets the program read a file whatever its mode")
    sys.exit()

for name in FILES:
    os.makedirs(os.path.dirname(f"clients/Acme/{name}"))
    open(f"clients/Acme/{name}", "w").close()

# Reading is all that the survey needs.
expect_report(survey("clients/Acme/2011", 0o500), ["Acme/2010/", "Acme/2011/", "Acme/2012/"], [], False)

others = ["Acme/2010/", "Acme/2012/"]
unopened = "can't be opened: access is denied Acme/2011/x/a"
unlisted = "can't be listed: access is denied Acme/2011/x/"
unexamined = "can't be examined: access is denied Acme/2011/x/a"
expect_report(survey("clients/Acme/2011/x/a", 0o200), others, [unopened], False)
expect_report(survey("clients/Acme/2011/x", 0o000), others, [unlisted], True)
expect_report(survey("clients/Acme/2011/x", 0o100), others, [unlisted], True)
expect_report(survey("clients/Acme/2011/x", 0o400), others, [unexamined], True)

# A list can be made where the survey can't look, but it can't be checked.
listed = survey("clients/Acme/2024", 0o000, options=["--on", "2024-06-01", "--list"])
assert (listed.returncode, listed.stdout.count("\n./")) == (1, 3) and WARNING in listed.stderr, listed
with open("list.csv", "w") as approved:
    approved.write(listed.stdout)
check = ["--on", "2024-06-01", "--check", "list.csv"]
expect_refusal(survey("clients/Acme/2024", 0o000, options=check), "couldn't look into Acme/2024/")
assert survey("clients/Acme/2024/a", 0o000, options=check).stdout.count(",clear,") == 3

# A hold can be honored for a file that can't be opened, but not for a folder that hides anything.
hold = "hold: Acme/2011"
expect_report(survey("clients/Acme/2011/x/a", 0o000, hold), others, [unopened], False)
for mode in [0o000, 0o100, 0o400]:
    expect_refusal(survey("clients/Acme/2011/x", mode, hold), "this hold reaches Acme/2011/x/")

for mode in [0o000, 0o100, 0o400]:
    expect_refusal(survey("clients", mode), "access is denied")
expect_refusal(survey("schedule", 0o000), "access is denied")

# The folders above the working one needn't be searchable.
os.makedirs("locked/office/clients/Acme/2010")
locked = os.path.abspath("locked")
os.chdir("locked/office")
expect_report(survey(locked, 0o000), ["Acme/"], [], False)
os.chdir("../..")

# A link into a folder that can't be searched, and into one that can be searched but not listed.
os.symlink("../2011/x/a", "clients/Acme/2012/link")
unfollowed = "a link that can't be followed: access is denied Acme/2012/link"
unseen = "a link to something that the survey didn't find Acme/2012/link"
expect_report(survey("clients/Acme/2011/x", 0o000), ["Acme/2010/"], [unlisted, unfollowed], True)
expect_report(survey("clients/Acme/2011/x", 0o100), ["Acme/2010/"], [unlisted, unseen], True)

# An outside folder that can't be wholly searched may link back to anything.
os.remove("clients/Acme/2012/link")
os.makedirs("outside/x/y")
os.symlink(os.path.abspath("outside"), "clients/Acme/2011/bundle")
for mode in [0o000, 0o100, 0o400]:
    expect_refusal(survey("outside/x", mode, hold), "can't be followed: " + os.path.realpath("outside/x"))
