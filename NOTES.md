# Notes

## Rules that must always hold
1. Every frame comes back with exactly the positions that went in, duplicates included, in the standard order. That's by x, then y, then z, as numbers.
2. A speck is matched to at most one in the next frame, and no two are matched to the same one.
3. A match is used only when it costs less than a departure plus an arrival. Cost is bits in the packed file, in the codes that its frame uses.
4. Time is about linear. That holds for matching however the specks are placed, and for salvage and checking, in their input and output, whatever the file holds.
5. No more than three frames stay in memory, in any command, however many frames or sections there are. Nor does an endless line make memory grow with the input's length, or a damaged size in a plain file, named or redirected.
6. Whatever is written under a frame's number is exactly that frame, or an empty one that salvage reports as lost. Plain `unpack` refuses a damaged or cut-off file, including one with whole sections that are lost, repeated, moved or taken from another recording. Ranges and salvage needn't tell which recording a section is from.
7. A run that fails leaves the output file as it was, or missing if it was, and no run overwrites its own input. A salvage that exits with 3 hasn't failed. The known limit is [a last sync that fails](README.md#limits).
8. A recording packs to the same bytes on any number of cores, from a file or a pipe.
9. While sections stay in order, damage in one never costs a frame of another. In its own, it costs no frame before the first that it touches.
10. From a sound plain file, fetching a frame takes about as long as unpacking one section at most.
11. After any number of additions, a file unpacks to the frames that it had, followed by exactly the new ones, and all these rules hold for it. A run that exits with 0 keeps its frames, whatever additions were under way, and even if FILE was put away or replaced meanwhile. The known limit is [a change to FILE just as a run replaces it](README.md#limits).
12. Adding ten frames to 1,800, of 100,000 specks each, takes less than half the time that `check` takes on that file. That's for smoke, and not for noise. The known limit is [smoke that's slow to pack](README.md#limits).
13. Even smoke in a steady wind doesn't pack worse as its section goes on.
14. A packed file still unpacks in later versions. The prediction in flow.stet and unpacker.stet is part of the format, as are meaning.stet and memory.stet, so a change to what they say needs a new signature. Another version may still choose other matches, and so pack a recording to other bytes.

## Other rules
- A speck has two coordinates or three, the same all through a recording, however many runs it has. Until it has a speck, a run may have either. A coordinate is any signed 64-bit number.
- Every blank line ends a frame, so two in a row make an empty frame. The last frame needn't have one. An input of no bytes, or of just a byte order mark, has no frames.
- Coordinates are separated by spaces or tabs, and may have a sign. The text that comes back has single spaces, LF line ends and a blank line after every frame, whatever went in.
- A run is refused if its input and output are one file, whether it names them or the shell redirects them. It can't see through a pipe, as in `cat f | driftpack pack -o f`, and with `> f` the shell has already emptied the file.
- A run that's killed may leave a hidden `.saving~` file beside its output, until the next run that writes that output. If another run was writing it too, that file may have to be removed by hand.
- A line may have at most 4,096 bytes. Its LF or CR LF doesn't count, nor does a byte order mark at the start of the input, but a CR with no LF after it does. A longer line is refused as too long whatever it holds, unless an earlier line is bad.
- The three frames in memory are moments of the recording: the frame in hand, the last one, and each speck's step from the one before that. While unpacking, they're the text that's being written, the frame that's being put together, and the codes of the next. Working space doesn't count. For matching it's several times their size, or some twenty times for clumpy smoke or a sheet that lies across x. Up to 1 MB of a large file's text is read ahead, however many small frames that holds.
- The field has one velocity at each place, so flows that cross need only come back exactly. A dense puff that's shot through still smoke spoils the field behind it. Frames then pack about as large as with no matches, and hundreds of times as slowly as usual.
- Size wins over speed for clumpy smoke. The kinds that the owner measured (puffs, clumps, heaps and a dense corner, in space) pack to within 5% of the first version's size (commit 9a5cc6b), or smaller, at the lengths that were measured. That's so even if they turn up partway, and they pack not noticeably more slowly than it did. The 5% isn't required of other kinds or lengths. Evenly spread smoke pays nothing for that, in size, time or memory, even in a tilted sheet. A curved sheet may be taken for clumpy.
- A frame has no matches at all if it's the first of its section, or if it's no larger that way. That's usual for one of only a few specks, and for one that's unrelated to the last.
- A frame can only be unpacked after all those before it in its section. On standard output, the frames before any damage are printed, and then the run fails.
- The bytes that open a section count as part of its first frame, as the file's opening bytes count as part of frame 1.
- A section size or a frame number is written in digits alone, and may have any number of them.
- Messages that scripts may read keep one form, so a recording `has 1 frames`.
- Damage that costs no frame, such as a repeated section or bytes after the end, gets no line from salvage or `check`. Only the exit code shows it. If the file's closing bytes are damaged, there's no telling whether frames followed, so it gets `lost any frames after`.
- For salvage, a later section counts as found only if its first frame survives. A frame whose checksum passes but which makes no sense is damage too.
- Bytes after the end of the file stop a range that runs to the end, but not one that ends at the last frame by its number.
- A range that's past the end exits with 1, and not 2, if damage hides how many frames there are.
- `--append` doesn't unpack the frames that FILE has, so it may miss one whose checksum passes but which makes no sense.
- A FILE that's empty, isn't packed or was joined from two counts as damaged, so `--append` refuses it with 1.
- Runs that began with FILE missing, or whose FILE was put away or replaced, are added in the order that their inputs end.
- While a run's copy is being put in place, a plain `pack` to FILE waits, and an `unpack` to it exits with 2.
- An input with no frames leaves FILE untouched, though a FILE that can't be added to is still refused.
- `pack` may stop at a frame of over four billion specks.
