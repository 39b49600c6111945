"""What the scripts in this folder share, to run the built program, $PROGRAM, and measure it.

Recordings are made up in tunnel.py, and packed files in format.py."""
import collections
import os
import resource
import shutil
import subprocess
import sys

PROGRAM = os.environ["PROGRAM"]
MB = 1 << 20

# A recording that's moved this far is out of the range of keys, so the general code gets it.
FAR_OFF = 1 << 21

# Ways for `run_measured` to give a run the file `in`. The last of the plain ones needs `give`.
NAMED, REDIRECTED, PIPED = "run in", "run < in", "cat in | run"
PLAIN_FILES = [
    NAMED,
    REDIRECTED,
    "run /dev/stdin < in",
    "run 0<> in",
    "exec < headed; read heading; run",
]

HAS_GNU_TIME = sys.platform == "linux" and shutil.which("time") is not None

# `peak` is the most memory that it had, in bytes.
Run = collections.namedtuple("Run", "code output messages peak")


def read(name):
    with open(name, "rb") as file:
        return file.read()


def write(name, pieces):
    with open(name, "wb") as file:
        file.writelines(pieces)


def give(pieces):
    """Makes the files that each of the ways reads."""
    write("in", pieces)
    write("headed", [b"a heading\n", *pieces])


def with_cpu_time(action):
    """Returns the action's result, and the CPU seconds of the programs that it ran.

    Other scripts hardly disturb those, as they would the time on a clock."""
    before = resource.getrusage(resource.RUSAGE_CHILDREN)
    result = action()
    after = resource.getrusage(resource.RUSAGE_CHILDREN)
    return result, after.ru_utime + after.ru_stime - before.ru_utime - before.ru_stime


def skip_without_gnu_time():
    if not HAS_GNU_TIME:
        write(os.environ["SKIP_FILE"], [b"it needs Linux and GNU time"])
        sys.exit()


def run_measured(arguments, way="run", folder=".", **options):
    """`way` is a shell command, in which `run` stands for the program and these arguments.

    A child's peak starts at its parent's, so it's run by GNU time, which is smaller than Python."""
    script = f'run() {{ command time -qo peak -f %M "$PROGRAM" {arguments} "$@"; }}; {way}'
    result = subprocess.run(["sh", "-c", script], capture_output=True, cwd=folder, **options)
    peak = 1024 * int(read(f"{folder}/peak"))
    return Run(result.returncode, result.stdout, result.stderr.decode(), peak)
