#!/usr/bin/env python3
"""Adds runs with the built program, $PROGRAM: to a day's worth of frames, several at once, and to
what isn't a plain file."""
import os
import subprocess
import sys

sys.dont_write_bytecode = True
from format import MARKER, arrival_list, bytes_of, section
from helpers import PROGRAM, read, with_cpu_time, write
from tunnel import even_smoke, record, text_of, there_and_back


def start(target, *options, **streams):
    streams = {"stdin": subprocess.PIPE, "stderr": subprocess.PIPE, **streams}
    return subprocess.Popen([PROGRAM, "pack", "--append", "-o", target, *options], **streams)


def add(target, frames, *options, **streams):
    with start(target, *options, **streams) as run:
        run.stdin.writelines(frames)
        run.communicate()
    return run.returncode


def output(*arguments):
    return subprocess.check_output([PROGRAM, *arguments])


def check_format():
    """A section that a run follows has room for just its frames."""
    bodies = [bytes_of("00" + arrival_list([(x, 5, 0)])) for x in range(3)]
    first = section(0, 250, bytes(4), bodies)
    write("made", [b"driftpack 2\n" + first + MARKER + section(3, 0, first[-4:], [])])
    assert add("made", [b"\n\n"], "--section", "7") == 0
    first = section(0, 3, bytes(4), bodies)
    second = section(3, 7, first[-4:], [bytes_of("00" + arrival_list([]))] * 2)
    end = section(5, 0, second[-4:], [])
    assert read("made") == b"driftpack 2\n" + MARKER.join([first, second, end])

    # Its first frame makes no sense, so there's no telling how many coordinates it has.
    first = section(0, 1, bytes(4), [b"\xff"])
    senseless = b"driftpack 2\n" + first + MARKER + section(1, 0, first[-4:], [])
    write("made", [senseless])
    assert add("made", [b"1 2\n"]) == 1 and read("made") == senseless


def check_targets():
    os.mkfifo("fifo")
    for target in ["fifo", "/dev/null", "/dev/stdout", "-", "."]:
        assert add(target, [], stdout=subprocess.PIPE) == 2, target

    # A link is followed, even before it leads to anything, and the file keeps its mode.
    os.symlink("linked", "link")
    assert add("link", [b"1 1\n"]) == 0
    open("plain", "wb").close()
    assert os.stat("linked").st_mode == os.stat("plain").st_mode
    os.chmod("linked", 0o640)
    assert add("link", [b"2 2\n"]) == 0
    assert os.path.islink("link") and os.stat("linked").st_mode & 0o777 == 0o640
    with open("linked", "rb") as own:
        assert start("link", stdin=own).wait() == 2
    assert output("unpack", "linked") == b"1 1\n\n2 2\n\n"


def check_kills():
    """Each is killed once it has packed a frame."""
    before = read("linked")
    for target in ["linked", "missing"]:
        with start(target, "--stats", bufsize=0) as run:
            run.stdin.write(b"3 3\n\n")
            assert run.stderr.readline().startswith(b"frame ")
            run.kill()
    assert read("linked") == before and not os.path.exists("missing")
    assert add("linked", [b"4 4\n"]) == 0
    assert output("unpack", "linked") == b"1 1\n\n2 2\n\n4 4\n\n"


def check_runs_at_once():
    """No run is refused, lost or split, whether or not it finds a file."""
    texts = [b"%d 1\n\n%d 2\n\n" % (number, number) for number in range(8)]
    for number, text in enumerate(texts):
        write(f"run{number}", [text])
    for trial in range(100):
        name, had = f"shared{trial}", b""
        for _ in range(2):
            runs = [start(name, f"run{number}") for number in range(len(texts))]
            messages = [run.communicate()[1] for run in runs]
            assert all(run.returncode == 0 for run in runs), messages
            has = output("unpack", name)
            assert has.startswith(had) and len(has) == len(had + b"".join(texts))
            assert all(text in has[len(had):] for text in texts)
            had = has


def is_plain_pack_kept(name):
    runs = [start(name, "run0"), subprocess.Popen([PROGRAM, "pack", "run1", "-o", name])]
    assert [run.wait() for run in runs] == [0, 0]
    has = output("unpack", name)
    assert add(name, [b"9 9\n"]) == 0
    return has in [read("run1"), read("run1") + read("run0")]


def check_plain_pack_at_once():
    """Where there's a file already, README.md's limit costs about one in 20,000 of these."""
    assert all(is_plain_pack_kept(f"first{trial}") for trial in range(100))
    assert sum(not is_plain_pack_kept("first0") for _ in range(200)) <= 1


def check_day(there, options):
    """Adding is mostly one core's work, and checking is shared by four."""
    frames = there_and_back(there, 1810)
    assert add("day", frames[:1800], *options) == 0
    write("ten", frames[1800:])
    code, adding = with_cpu_time(lambda: add("day", [], "ten", "--section", "2"))
    counts, checking = with_cpu_time(lambda: output("check", "day"))
    last, fetching = with_cpu_time(lambda: output("unpack", "day", "--frames", "1801-"))
    print(f"CPU time: {adding:.2f} s to add, {checking:.2f} s to check, {fetching:.2f} s to fetch")
    assert code == 0 and counts == b"frames: 1810, specks: 181000000\n"
    assert last == b"".join(frames[1800:])
    assert output("unpack", "day", "--frames", "1799-1802") == b"".join(frames[1798:1802])
    assert adding < checking / 2 / 4 and fetching < checking / 20
    os.remove("day")


check_format()
check_targets()
check_kills()
check_runs_at_once()
check_plain_pack_at_once()
smoke = [text_of(sorted(frame)).encode() for frame in record(100_000, 8, wind=0.1, swirl=0.001)]
check_day(smoke, [])
check_day(smoke, ["--section", "1000000"])
cube = even_smoke(8, 256, 256, 256, 0, 2, 0.02)
check_day([text_of(sorted(frame)).encode() for frame in cube], [])
