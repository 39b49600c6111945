# Notes

## Open questions
- **What do the group's files look like?** The spec gives no format. For now a recording is text, with a line for each speck and a blank line after each frame.
- **Are positions flat or in space?** Both are taken: two coordinates or three, the same all through a recording. A coordinate is any signed 64-bit number.
- **What's the standard order?** It's taken to be by x, then y, then z, as numbers.
- **What does a match "cost"?** It's taken to be bits in the packed file, in the codes that its frame uses.

## Rules that must always hold
1. Every frame comes back with exactly the positions that went in, duplicates included, in the standard order.
2. A speck is matched to at most one in the next frame, and no two are matched to the same one.
3. A match is used only when it costs less than a departure plus an arrival.
4. Matching takes close to linear time, however the specks are placed.
5. No more than three frames stay in memory, however long the recording is.
6. A damaged or cut-off packed file is refused, and never unpacks to wrong positions.
7. A run that fails leaves the output file as it was, and no run overwrites its own input.
