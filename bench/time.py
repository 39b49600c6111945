"""Times a build on the loads that it was tuned for, which it first makes in tmp/ (2 GB).

    stet build bench/load.stet -o tmp/load && stet build && python3 bench/time.py tmp/main [RUNS]
"""
import os
import subprocess
import sys
import time

LOADS = {
    "obstacle-2": "--wind obstacle --turnover 0.02",
    "obstacle-20": "--wind obstacle --turnover 0.2",
    "gusts-2": "--wind gusts --turnover 0.02",
    "gusts-20": "--wind gusts --turnover 0.2",
    "squalls-10": "--wind squalls --turnover 0.1",
}


def timed(command):
    """Returns the seconds that a command took, and its peak memory in MB."""
    start = time.perf_counter()
    run = subprocess.run(["time", "-f", "%M", *command], stderr=subprocess.PIPE, check=True)
    return time.perf_counter() - start, int(run.stderr) / 1000


def main(program, runs="5"):
    for name, options in LOADS.items():
        recording = f"tmp/{name}.txt"
        if not os.path.exists(recording):
            with open(recording, "wb") as out:
                subprocess.run(["tmp/load", *options.split()], stdout=out, check=True)
        line = f"{name:12}"
        for action, source, target in [
            ("pack", recording, "tmp/packed"),
            ("unpack", "tmp/packed", "tmp/unpacked"),
        ]:
            command = [program, action, source, "-o", target]
            seconds, megabytes = min(timed(command) for _ in range(int(runs)))
            line += f" {action} {seconds:5.2f} s {megabytes:4.1f} MB,"
        print(f"{line} {os.path.getsize('tmp/packed'):,} bytes", flush=True)


main(*sys.argv[1:])
