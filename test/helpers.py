"""What the scripts in this folder share, to run the built program, $PROGRAM, and measure it.

Recordings are made up in tunnel.py, and packed files in format.py."""
import os
import resource

PROGRAM = os.environ["PROGRAM"]

# A recording that's moved this far is out of the range of keys, so the general code gets it.
FAR_OFF = 1 << 21


def read(name):
    with open(name, "rb") as file:
        return file.read()


def with_cpu_time(action):
    """Returns the action's result, and the CPU seconds of the programs that it ran.

    Other scripts hardly disturb those, as they would the time on a clock."""
    before = resource.getrusage(resource.RUSAGE_CHILDREN)
    result = action()
    after = resource.getrusage(resource.RUSAGE_CHILDREN)
    return result, after.ru_utime + after.ru_stime - before.ru_utime - before.ru_stime
