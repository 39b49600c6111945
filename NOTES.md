# Notes

## Rules that must always hold
1. Every frame comes back with exactly the positions that went in, duplicates included, in the standard order. That's by x, then y, then z, as numbers.
2. A speck is matched to at most one in the next frame, and no two are matched to the same one.
3. A match is used only when it costs less than a departure plus an arrival. Cost is bits in the packed file, in the codes that its frame uses.
4. Time is about linear. That holds for matching however the specks are placed, and for salvage and checking, in their input and output, whatever the file holds.
5. No more than three frames stay in memory, in any command, however many frames or sections there are. Nor does an endless line make memory grow with the input's length, or a damaged size in a plain file, named or redirected.
6. Whatever is written under a frame's number is exactly that frame, or an empty one that salvage reports as lost. Plain `unpack` refuses a damaged or cut-off file, including one with whole sections that are lost, repeated, moved or taken from another recording. Ranges and salvage needn't tell which recording a section is from.
7. A run that fails leaves the output file as it was, or missing if it was, and no run overwrites its own input. A salvage that exits with 3 hasn't failed. The known limit is [a last sync that fails](README.md#limits).
8. A recording packs to the same bytes on any number of cores, from a file or a pipe.
9. While sections stay in order, damage in one never costs a frame of another. In its own, it costs no frame before the first that it touches.
10. From a sound plain file, fetching a frame takes about as long as unpacking one section at most.
11. After any number of additions, a file unpacks to the frames that it had, followed by exactly the new ones, and all these rules hold for it. A run that exits with 0 keeps its frames, whatever additions were under way, and even if FILE was put away or replaced meanwhile. The known limit is [a change to FILE just as a run replaces it](README.md#limits).
12. Adding ten frames to 1,800, of 100,000 specks each, takes less than half the time that `check` takes on that file. That's for smoke, and not for noise. The known limit is [smoke that's slow to pack](README.md#limits).
13. Even smoke in a steady wind doesn't pack worse as its section goes on.
14. A packed file still unpacks in later versions. The prediction in flow.stet and unpacker.stet is part of the format, as are meaning.stet and memory.stet, so a change to what they say needs a new signature. Another version may still choose other matches, and so pack a recording to other bytes.

## Other rules
### Recordings
- A speck has as many coordinates all through a recording, however many runs it has. Until it has a speck, a run may have two or three. A coordinate is any signed 64-bit number.
- Every blank line ends a frame, so two in a row make an empty frame, which counts in the numbering. The last frame needn't have one. An input of no bytes, or of just a byte order mark, has no frames.
- Coordinates are separated by spaces or tabs, and may have a sign. The text that comes back has single spaces, LF line ends and a blank line after every frame, whatever went in.
- A line's LF or CR LF doesn't count toward its 4,096 bytes, nor does a byte order mark at the start of the input, but a CR with no LF after it does. A longer line is refused as too long whatever it holds, unless an earlier line is bad.
- `pack` may stop at a frame of over four billion specks.

### Files and the command line
- A run is refused if its input and output are one file, whether it names them or the shell redirects them. It can't see through a pipe, as in `cat f | driftpack pack -o f`, and with `> f` the shell has already emptied the file.
- A run that's killed may leave a hidden `.saving~` file beside its output, until the next run that writes that output. If another run was writing it too, that file may have to be removed by hand.
- A section size or a frame number is written in digits alone, and may have any number of them.
- Messages that scripts may read keep one form, so a recording `has 1 frames`.

### Packing
- The three frames in memory are moments of the recording: the frame in hand, the last one, and each speck's step from the one before that. While unpacking, they're the text that's being written, the frame that's being put together, and the codes of the next. Working space doesn't count. For matching it's several times their size, or some twenty times for clumpy smoke or a sheet that lies across x. Up to 1 MB of a large file's text is read ahead, however many small frames that holds.
- The field has one velocity at each place, so flows that cross, as when a dense puff is shot through still smoke, need only come back exactly. They pack about as large as with no matches.
- Size wins over speed for clumpy smoke. Puffs, clumps, heaps and a dense corner, in space, pack to within 5% of the first version's size (commit 9a5cc6b), or smaller, at the lengths that the owner measured. That's so even if they turn up partway, and they pack not noticeably more slowly than it did. The 5% isn't required of other kinds or lengths.
- Evenly spread smoke pays nothing for the care that clumps get, in size, time or memory. A flat light sheet counts as even, however it's tilted, but a curved one may be taken for clumpy. Once clumps have left, the fast code has another try within 16 frames.
- A frame has no matches at all if it's the first of its section, or if it's no larger that way. That's usual for one of only a few specks, and for one that's unrelated to the last.

### Unpacking and ranges
- A frame can only be unpacked after all those before it in its section. A file from before there were sections is one section.
- On standard output, the frames before any damage are printed, and then the run fails.
- A range goes straight to its section in a plain file, and reads its way there in a pipe. Damage in other sections, or after its last frame, doesn't stop it. Bytes after the end of the file stop a range that runs to the end, but not one that ends at the last frame by its number.
- A range that's past the end says how many frames there are and exits with 2, or exits with 1 if damage hides that. Standard output still gets the frames that exist.

### Salvage and checking
- Bytes that are changed, missing or inserted cost the frames from the first that they touch to the end of the last section that they touch. The bytes that open the file or a section count as part of its first frame. A frame whose checksum passes but which makes no sense is damage too.
- A section that's repeated, or comes after a later one, is skipped. A later section counts as found only if its first frame survives.
- Each run of lost frames gets a line such as `lost frames 15-250`. If no later section is found, or the file's closing bytes are damaged, the output ends at the last good frame, and the line is `lost any frames after 14`.
- `check` prints those lines on standard output, and then one such as `frames: 5, specks: 9`.
- Damage that costs no frame, such as a repeated section or bytes after the end, gets no line. Only the exit code shows it.
- If there's damage and no frame survives, salvage and `check` fail as plain `unpack` does.

### Adding a run
- The new frames are numbered on, and begin a new section. `--section` and `--stats` apply to them alone, and lines are counted from the start of the new input.
- `--append` exits with 2 unless `-o` names a plain file, or if that's from before there were sections. It exits with 1 if FILE is damaged, which includes one that's empty, isn't packed or was joined from two. It doesn't unpack FILE's frames, so it may miss one whose checksum passes but which makes no sense.
- An input with no frames leaves FILE untouched, though a missing FILE is still made, and one that can't be added to is still refused.
- A run is added to whatever FILE names when its input ends, and is refused if that can't be added to. `--stats` keeps the numbers that it began with. A run is refused at its first speck if that doesn't suit a FILE that stayed put until the input began.
- The frames are added to a copy, which then takes FILE's place. So a run that's killed leaves FILE's frames as they were, but the disk needs room for the copy and for the run again, and other hard links keep the old file.
- Runs that add to one file take turns, and one waits for as long as another's input lasts. Those that began with FILE missing, or whose FILE was put away or replaced, are added in the order that their inputs end.
- If a plain `pack` is writing FILE when a run's input ends, the run waits, and adds to what that leaves. While a run's copy is being put in place, a plain `pack` to FILE waits, and an `unpack` to it exits with 2.
