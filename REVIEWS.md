# Reviews

## 2027-01-09, of commit ff9616d
Two bugs, both in `pack --append` when FILE is moved or replaced during a run.

### Bugs
**1. A run that exited with 0 is lost, if FILE is moved or replaced while another run is adding.** A run that's fed by a live recording stays open for as long as that lasts. Here the day's file is put away meanwhile, and the next run starts a new one:

    echo 1 1 | driftpack pack -o day
    (sleep 2; echo 2 2) | driftpack pack --append -o day &
    sleep 1; mv day monday
    echo 3 3 | driftpack pack --append -o day
    wait

- **Right:** `3 3` stays in `day`, since rule 15 holds "for every run that exits with 0, even if several add at once". The slow run should add to what's there, or fail, as it does when `day` was missing at its start.
- **Seen,** every time: both runs exit with 0 and print nothing. `day` unpacks to `1 1` and `2 2`, `monday` to `1 1`, and `3 3` is in neither. `check` calls `day` sound.
- It's the same with no `mv`, if a plain `pack -o day` finishes during the slow run. Both exit with 0, the new recording is gone, and `day` has the frames that it replaced, followed by the slow run's.

**2. A run that's waiting its turn is refused and leaves an empty FILE, if FILE is moved meanwhile and the run ahead of it fails.**

    echo 1 1 | driftpack pack -o day
    (sleep 2; echo bad) | driftpack pack --append -o day &
    sleep 0.5; echo 3 3 | driftpack pack --append -o day &
    sleep 0.5; mv day monday; wait

- **Right:** `day` is made with `3 3`, as the ticket says of a missing FILE. Or, if that run fails, `day` stays missing (rule 7). NOTES.md allows an empty FILE only after a kill.
- **Seen:** the waiting run exits with 1 and says `this isn't a packed recording`, and there's a new `day` of 0 bytes. Every later `--append -o day` is refused in the same way, until it's removed by hand.

### For the owner to decide
The notes name each of these gaps. All were tried, and each could hurt.
- **Of two first runs, one is thrown away at its very end.** If FILE is missing when both begin, the slower reads all its input, and then exits with 2 and `it has changed since it was read`. A recording that came by a pipe is gone. README.md says only that runs take turns.
- **An empty FILE, as `mktemp` or `touch` makes, can't be added to.** It exits with 1.
- **One damaged byte in FILE stops all adding to it,** with 1.
- **Salvage can splice two recordings.** Join a file of two frames to one of six that has `--section 2`. Salvage writes the first one's two, and then the other's frames 3 to 6. It exits with 3 but prints no line, and `check` prints just `frames: 6, specks: 6` and exits with 1. `--frames 4-` writes the other's frames and exits with 0.
- **Rule 17 is missed for smoke whose flow is lost, and not only for noise.** To 1,800 frames of even smoke, which `check` reads in 1.0 to 1.2 s, adding ten frames of two crossing flows takes 1.3 s. Ten of a dense puff that's shot through still smoke take 0.56 s.

### What's called proved
README.md said it's proved that a parser keeps to its number of coordinates. The claims only keep the number itself from changing, and allow a line of three coordinates in a recording of two. In a scratch copy that accepted such a line unless its z was 0, all 511 claims were still proved, and `1 2 3` came back as `1 2`. The committed program does refuse that line. README.md now says that this is only tested. The comment on `Parser.known_axes` makes the same overstatement.

### Tried, with nothing found
- Round trips of 18,000 drawn recordings, 1,150 more with 100,000 specks a frame, and 47 with a million. They had clumps, heaps, lines, sheets, lattices, strays, gusts, changes of scene, and coordinates at the six-digit and 64-bit edges. About a fifth were packed again from a pipe on one core, to the same bytes.
- 30,000 copies of files that were built by adding runs, most of them damaged in up to three places. Each was held to a model through `unpack`, ranges, salvage and `check`, from a file and a pipe, and `--append` had to refuse each damaged one and leave it alone.
- Adding ten frames to 1,800 of 100,000 specks, with even and clumpy smoke, two and three coordinates, and sections of 1 to 2,000. It took at most 0.4 of `check`'s time. Unpacking 2.7 GB to a reader that stalled for 70 s stayed at 23 MB.
- Links, dangling links, named pipes, devices, partly read input, an input that's cut short during a run, piping a file into itself, a full output, a limit on file size, four signals, and odd numbers, ranges and line ends.

## 2027-01-09, a second review, of commit 59323e5
Three bugs in how evenly spread smoke is packed, and two small ones with files. No frame came back wrong. The first review's bugs weren't tried again, and no code has changed since.

Bugs 1 to 3 use this `gen.py`, which makes 100,000 evenly spread specks, measured with half a unit of noise. The machine's speed varied a lot, so compare only the times that are given together.

    import random, sys
    frames, W, H, D, tilt, wind, turnover = map(float, sys.argv[1:])
    r = random.Random(1)
    def new(x): return [x, r.uniform(0, H), r.uniform(0, D)]
    smoke = [new(r.uniform(0, W)) for _ in range(100_000)]
    for _ in range(int(frames)):
        for x, y, z in smoke:
            print(*(round(r.gauss(c, 0.5)) for c in (x, y, z + tilt * y)[:3 if D else 2]))
        print()
        for s in smoke: s[0] += wind
        smoke = [new(s[0] - W) if s[0] > W else new(r.uniform(0, W)) if r.random() < turnover else s
                 for s in smoke]

### Bugs
**1. In a camera's pixels, the matches dwindle to none, even if the smoke doesn't move.** These are 250 frames of 1920 by 1080, in which no speck moves, comes or goes:

    python3 gen.py 250 1920 1080 0 0 0 0 | driftpack pack --stats -o still

- **Right:** every frame packs about as frame 2 does, since nothing changes. SPEC.md has specks matched by a field that's "learned from earlier matches". NOTES.md excuses a lost flow only where flows cross.
- **Seen:** the longer it learns, the worse it does. 154 of the 250 frames have no match at all, and the file has 20.2 MB. With `--section 15`, which makes it forget all that it learned, the file has 14.1 MB.

  | Frame | 2 | 30 | 60 | 90 |
  |-|-|-|-|-|
  | Matched | 99,824 | 92,878 | 81,772 | 0 |
  | Bytes | 49,312 | 65,868 | 78,255 | 84,520 |

- A steady wind is no better: `250 1920 1080 0 0 10 0.02` packs to 20.8 MB, or 15.7 MB with `--section 15`. The first version (9a5cc6b) makes about the same 20.2 and 20.8 MB. It takes tens of frames to show, and the flat recordings in test/sizes.py have six at most.

**2. Even smoke in small units takes minutes to pack, and misses rule 17, though its flow is found.**

    python3 gen.py 50 256 256 256 0 2 0.02 > cube
    for i in $(seq 36); do cat cube; done | driftpack pack -o day
    python3 gen.py 10 256 256 256 0 2 0.02 > ten
    time driftpack check day; time driftpack pack --append ten -o day

- **Right:** adding takes under half of `check`'s time (rule 17). README.md's slow frames are those with long coordinates, few specks, clumps or a lost flow. These have none of that, and `--stats` shows over 97,000 matches in each frame of `cube` after the first.
- **Seen:** `check` takes 4.0 to 4.5 s, and adding takes 4.0 to 4.3 s. Packing the 1,800 frames takes nearly seven minutes.
- Flat smoke is slow too. `100 3840 2160 0 0 10 0.02` packs in 14 to 17 s and 50 MB, with over 97,000 matches a frame. With `20000 10000` as its size, it takes 0.7 to 1.2 s and 20 MB.

**3. Even smoke in a tilted light sheet pays the price of clumpy smoke.**

    python3 gen.py 40 20000 10000 200 0.3 100 0.02 > tilted
    driftpack pack tilted -o packed

- **Right:** the time and memory that it took before clumpy smoke was packed twice. That ticket says "Evenly spread smoke mustn't pay for this", and NOTES.md that it "pays nothing for that, in size, time or memory".
- **Seen:** 4.1 to 6.2 s and 54 MB, where commit 9d94785 takes 0.2 to 0.3 s and 18 MB. The file is under 1% smaller for it. With a tilt of 0, today's program takes 0.3 s and 19 MB.

**4. A run can fail and still add its frames, so trying again adds them twice.** It takes a disk that fails the run's last sync, which was only seen by injecting the error:

    echo 1 1 | driftpack pack -o day
    echo 2 2 | strace -f -o /dev/null -e inject=fsync:error=ENOSPC:when=2 driftpack pack --append -o day
    echo 2 2 | driftpack pack --append -o day

- **Right:** by rule 7 and README.md, a run that fails leaves FILE's frames as they were. Or else its message says that they were added.
- **Seen:** the second command exits with 2 and `"day": the system reported an error`. After the third, `day` has `2 2` twice.

**5. A killed run's hidden file stays for good, if another run was writing the same output.**

    sleep 1 | driftpack pack -o day &
    sleep 0.2; sleep 2 | timeout -s KILL 0.3 driftpack pack -o day; wait
    echo 1 1 | driftpack pack -o day; ls -A

- **Right:** NOTES.md says that it stays only "until the next run that writes that output".
- **Seen:** a file that ends in `-2.saving~` is still there, and six later runs didn't remove it. Three first runs of `--append` that are killed together leave two.

### For the owner to decide
- **A run can be told that a new FILE `isn't a packed recording`,** with 1, if it begins just as another run makes that file. It happened once in 9,216 tries of 16 runs at once. A test allows it, but NOTES.md says that they take turns or exit with 2.
- **A recording that's cut off in the middle of a number is packed with no warning.** If its writer dies partway through `300 456`, the speck `300 4` is stored, and `pack` exits with 0. A last line needn't have its LF, so that looks deliberate.

### Tried, with nothing found
- Round trips of 7,400 drawn recordings of up to 400 frames. They spun, sheared, sped up, shook, swelled, piled up at walls, repeated frames, and had stand-ins for missing coordinates, such as -9999 and the largest number.
- 362 fresh draws of the owner's five kinds of clumpy smoke, at full size, about half of them turning clumpy partway. None was over 1.1% larger than in the first version.
- Files from before sections, made by commits 9a5cc6b and 8a1e7a0. 74 full-size recordings from each unpacked alike, and 10,000 damaged copies of small ones were held to a model through `unpack`, ranges, salvage and `check`.
- Those 9,216 rounds of 16 runs adding to a missing FILE. No run that exited with 0 was lost.
- Ten million empty frames, in sections of 1 and 250. Closed standard streams, descriptors as outputs, a file's mode and owner, and names of 255 bytes or that aren't UTF-8.
