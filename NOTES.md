# Notes

## Open questions about the spec
None.

## Rules that must always hold
1. I read back exactly what I wrote, wherever it's kept. If the only copy is damaged I'm told so, and never given wrong bytes.
2. Unless I delete the data myself, its disk blocks are released only when a verified, current copy is on tape.
3. Listing a folder or reading a file's header never mounts a tape.
4. Migration takes cold files in rank order, and stops as soon as I have the free space that I asked for.
5. A read recalls only the segments that it touches, and mounts no tape twice.
6. A copy is reported as stale exactly when no file needs it any more.
7. A change that's refused leaves my files as they were.
8. Migration never takes the number of blank tapes below `spare_tapes`, or lowers it further if it's already below.
9. With a spare, and no damage on any tape, a repack is never refused, and never leaves fewer blank tapes than it found.

## Other rules that a user would notice
- The disk is simulated in memory, like the tapes, and nothing outlives the program.
- A file's rank is its size times its idle time.
- Companions are the other cold files directly in the same folder. They keep their disk blocks until their own turn.
- A copy is read back and compared with the disk again at the moment of release, which can cost a mount.
- `spare_tapes` is 1 unless it's set, or 0 in a library of fewer than two tapes. A value above 0 that leaves migration no tape is a `BadConfig`.
- A tape is blank when its `used_bytes` is 0, and any blank tape counts as a spare. Migration begins one only if that leaves `spare_tapes` blank, and still fills those that are begun. A repack may use them all.
- In every rule about migration, room that it may not use is no room.
- Reading, writing and resizing make a file warm, even when the read fails on a damaged copy. `header`, `info`, `list`, `rename` and an empty write don't.
- A file's idle time runs from the `now` of its latest use, even if an earlier call gave a later time.
- A file that's no larger than its header is never migrated, but is copied as a companion.
- A file that already has all of its copies brings no companions.
- Companions only get tape that the chosen files surely don't need, so near the end of the tapes they're left out.
- Companions may take tape that a later migration would have used, though never a spare. That call can then find its top file `unfinished`, and release a lower one that was copied as a companion.
- Room is set aside before damage shows. So near the end of the tapes, damage may leave any chosen file `unfinished`, whatever its rank, and a companion that took its room may be released in its place.
- A folder's new copies go to a tape that already has some of its files, if they all fit there.
- When the tapes surely have room for all the chosen files, the folders that rejoin a tape are written one tape after another, and then the others. Rank decides between folders that want the same room. If every new copy rejoins in that way, and no damage is met, no tape is mounted more than twice.
- The tapes surely have room if the chosen files would fit with just under a segment or a header unused at the end of each, or if each fits on a tape of its folder. Otherwise the chosen files get tape in rank order.
- A file's segments are copied in order, up to the first that no tape has room for. Then those that were copied are released, the file is reported as `unfinished`, and migration goes on down the ranking. Its header is only copied if, just before, some tape had room for the next segment that needs a copy.
- A recalled segment stays on the disk only if there's room. Otherwise it's read from tape each time.
- One damaged segment fails a whole `read_many`, and the error names its file. The other segments still read, and overwriting the whole segment or removing the file gets rid of it.
- A damaged copy is only marked stale if it's found as it's written or at release. A segment's only copy stays current, damaged or not.
- A repack keeps the copies in their order, on one tape if any has room for them all. If the other tapes have too little room in all, it moves none.
- A damaged position stays damaged after its tape is erased.
- A repack that meets damage can leave fewer blank tapes than `spare_tapes`. A spare that it began is then an ordinary tape, which migration fills.
- A repack that runs out of room keeps the copies that it has moved, and doesn't erase the tape. A damaged copy whose bytes are nowhere else stops it before it moves any.
- A stale copy's label has the path that the file had when the copy was written.
- `:disk_full(needed)` is about the file as it is now. If making room migrates that same file, the next try can need more.
- A write past the end of a file fills the gap with zeros, which take up blocks.
- `create` and `rename` never replace what's there. A path can't have `.` or `..` in it, and extra slashes are ignored.
- A tape number or a position that's out of range is a caller's bug, and panics.
