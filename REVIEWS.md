# Reviews

## 2027-01-09, of commit ff9616d
Two bugs, both in `pack --append` when FILE is moved or replaced during a run.

### Bugs
**1. A run that exited with 0 is lost, if FILE is moved or replaced while another run is adding.** A run that's fed by a live recording stays open for as long as that lasts. Here the day's file is put away meanwhile, and the next run starts a new one:

    echo 1 1 | driftpack pack -o day
    (sleep 2; echo 2 2) | driftpack pack --append -o day &
    sleep 1; mv day monday
    echo 3 3 | driftpack pack --append -o day
    wait

- **Right:** `3 3` stays in `day`, since rule 15 holds "for every run that exits with 0, even if several add at once". The slow run should add to what's there, or fail, as it does when `day` was missing at its start.
- **Seen,** every time: both runs exit with 0 and print nothing. `day` unpacks to `1 1` and `2 2`, `monday` to `1 1`, and `3 3` is in neither. `check` calls `day` sound.
- It's the same with no `mv`, if a plain `pack -o day` finishes during the slow run. Both exit with 0, the new recording is gone, and `day` has the frames that it replaced, followed by the slow run's.

**2. A run that's waiting its turn is refused and leaves an empty FILE, if FILE is moved meanwhile and the run ahead of it fails.**

    echo 1 1 | driftpack pack -o day
    (sleep 2; echo bad) | driftpack pack --append -o day &
    sleep 0.5; echo 3 3 | driftpack pack --append -o day &
    sleep 0.5; mv day monday; wait

- **Right:** `day` is made with `3 3`, as the ticket says of a missing FILE. Or, if that run fails, `day` stays missing (rule 7). NOTES.md allows an empty FILE only after a kill.
- **Seen:** the waiting run exits with 1 and says `this isn't a packed recording`, and there's a new `day` of 0 bytes. Every later `--append -o day` is refused in the same way, until it's removed by hand.

### For the owner to decide
The notes name each of these gaps. All were tried, and each could hurt.
- **Of two first runs, one is thrown away at its very end.** If FILE is missing when both begin, the slower reads all its input, and then exits with 2 and `it has changed since it was read`. A recording that came by a pipe is gone. README.md says only that runs take turns.
- **An empty FILE, as `mktemp` or `touch` makes, can't be added to.** It exits with 1.
- **One damaged byte in FILE stops all adding to it,** with 1.
- **Salvage can splice two recordings.** Join a file of two frames to one of six that has `--section 2`. Salvage writes the first one's two, and then the other's frames 3 to 6. It exits with 3 but prints no line, and `check` prints just `frames: 6, specks: 6` and exits with 1. `--frames 4-` writes the other's frames and exits with 0.
- **Rule 17 is missed for smoke whose flow is lost, and not only for noise.** To 1,800 frames of even smoke, which `check` reads in 1.0 to 1.2 s, adding ten frames of two crossing flows takes 1.3 s. Ten of a dense puff that's shot through still smoke take 0.56 s.

### What's called proved
README.md said it's proved that a parser keeps to its number of coordinates. The claims only keep the number itself from changing, and allow a line of three coordinates in a recording of two. In a scratch copy that accepted such a line unless its z was 0, all 511 claims were still proved, and `1 2 3` came back as `1 2`. The committed program does refuse that line. README.md now says that this is only tested. The comment on `Parser.known_axes` makes the same overstatement.

### Tried, with nothing found
- Round trips of 18,000 drawn recordings, 1,150 more with 100,000 specks a frame, and 47 with a million. They had clumps, heaps, lines, sheets, lattices, strays, gusts, changes of scene, and coordinates at the six-digit and 64-bit edges. About a fifth were packed again from a pipe on one core, to the same bytes.
- 30,000 copies of files that were built by adding runs, most of them damaged in up to three places. Each was held to a model through `unpack`, ranges, salvage and `check`, from a file and a pipe, and `--append` had to refuse each damaged one and leave it alone.
- Adding ten frames to 1,800 of 100,000 specks, with even and clumpy smoke, two and three coordinates, and sections of 1 to 2,000. It took at most 0.4 of `check`'s time. Unpacking 2.7 GB to a reader that stalled for 70 s stayed at 23 MB.
- Links, dangling links, named pipes, devices, partly read input, an input that's cut short during a run, piping a file into itself, a full output, a limit on file size, four signals, and odd numbers, ranges and line ends.
