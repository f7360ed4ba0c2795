# What the scripts share. With no #! line, it isn't run as a test itself.
import collections
import os
import subprocess

# Processor time, which a slow or busy machine changes little, and the most memory that was in use.
Cost = collections.namedtuple("Cost", "seconds kilobytes")


def make_files(folder, count):
    os.makedirs(folder)
    for number in range(count):
        open(f"{folder}/document {number}.pdf", "w").close()


def measure(*arguments, exit_codes):
    """Runs the program, which has to exit with one of these codes, and prints to the file output."""
    with open("output", "w") as output:
        program = subprocess.Popen([os.environ["PROGRAM"], *arguments], stdout=output)
        _, status, usage = os.wait4(program.pid, 0)
    assert os.waitstatus_to_exitcode(status) in exit_codes, (arguments, status)
    return Cost(usage.ru_utime + usage.ru_stime, usage.ru_maxrss)


def expect_time(case, cost, plain, factor):
    """Allows so many times the plain run's time, and a second more."""
    limit = factor * plain.seconds + 1
    assert cost.seconds < limit, f"{case}: {cost.seconds:.1f} s, from {plain.seconds:.1f}"
