# Notes

## Rules that must always hold
1. I read back exactly what I wrote, wherever it's kept. If every copy is damaged I'm told so, and never given wrong bytes.
2. Unless I delete the data myself, its disk blocks are released only when it has as many verified, current copies on tape as I set.
3. Listing a folder or reading a file's header never mounts a tape.
4. Migration takes cold files in rank order, and stops as soon as I have the free space that I asked for.
5. A read recalls only the segments that it touches, and mounts no tape twice, even if it meets damage. It writes nothing to tape.
6. A copy is reported as stale exactly when no file needs it any more. That includes one that was found damaged, once its segment's bytes are found sound elsewhere.
7. A change that's refused leaves my files as they were, except that a write which fails as damaged may leave a recalled segment on the disk. The file's bytes and size are still as they were.
8. Neither migration nor a scrub takes the number of blank tapes below `spare_tapes`, or lowers it further if it's already below.
9. With a spare, and no damage on any tape, a repack is never refused, and never leaves fewer blank tapes than it found.
10. No two current copies of a segment are ever on the same tape.
11. While a segment's bytes are sound on the disk or in any current copy, I can read them, and no scrub or repack loses them.
12. A scrub mounts no tape more than twice, and changes no file's bytes, disk blocks or idle time. With nothing to mend, it writes nothing and mounts no other tape.
13. Evicting writes nothing to tape, mounts no tape more than once, and leaves the files that I didn't name exactly as they were.
14. A file is at risk exactly when a segment that's off the disk has fewer current copies than I set, not counting any found damaged.
15. A repack that's refused without meeting damage writes nothing to tape.
16. A repack that meets no damage goes through if its copies would fit on the other tapes, apart from their twins, with each counted as large as the largest of them.
17. With no new damage, repacking listed tapes always ends in an empty list or a refusal.

## Other rules that a user would notice
- The disk is simulated in memory, like the tapes, and nothing outlives the program.
- A file's rank is its size times its idle time.
- Companions are the other cold files directly in the same folder. They keep their disk blocks until their own turn.
- Each copy is read back and compared with the disk again in the call that releases the blocks, which can cost a mount. A header is never released, so its copies aren't.
- Evicting reads no copy of a segment that lacks one. A copy that it finds damaged goes stale, and it still compares that copy's twin.
- `spare_tapes` is 1 unless it's set, or 0 in a library of fewer than two tapes. A value above 0 that leaves migration no tape is a `BadConfig`.
- `copies` is 1 unless it's set. Any number but 1 or 2 is a `BadConfig`, and so is 2 if the spares leave migration fewer than two tapes.
- A tape is blank when its `used_bytes` is 0, and any blank tape counts as a spare. Migration begins one only if that leaves `spare_tapes` blank, and still fills those that are begun. A repack may use them all.
- In every rule about migration, room that it may not use is no room. With two copies, a segment only has room if each copy that it lacks has room, on a tape of its own.
- Reading, writing and resizing make a file warm, even when the read fails on a damaged copy. `header`, `info`, `list`, `rename`, `evict` and an empty write don't.
- A file's idle time runs from the `now` of its latest use, even if an earlier call gave a later time.
- A file that's no larger than its header is never migrated, but is copied as a companion.
- A file that already has all of its copies brings no companions.
- Companions only get tape that the chosen files surely don't need, so near the end of the tapes they're left out.
- Companions may take tape that a later migration would have used, though never a spare. That call can then find its top file `unfinished`, and release a lower one that was copied as a companion.
- Room is set aside before damage shows. So near the end of the tapes, damage may leave any chosen file `unfinished`, whatever its rank, and a companion that took its room may be released in its place.
- A folder's new copies go to a tape that already has some of its files, if they all fit there. With two copies, that goes for each of the two.
- With one copy, when the tapes surely have room for all the chosen files, the folders that rejoin a tape are written one tape after another, and then the others. Rank decides between folders that want the same room. If every new copy rejoins in that way, and no damage is met, no tape is mounted more than twice.
- With one copy, the tapes surely have room if the chosen files would fit with just under a segment or a header unused at the end of each, or if each fits on a tape of its folder. Otherwise the chosen files get tape in rank order.
- With two copies, room is set aside first for the folders that rejoin their tapes. If that leaves any segment short, it goes in rank order instead. Either way, all that's chosen together is written tape by tape.
- With two copies, a companion is copied if it and the chosen files would fit on each of two tapes, or twice over without the emptiest tape, with just under a segment or a header unused at the end of each.
- A file's segments are copied in order, up to the first that no tape has room for. Then those that were copied are released, the file is reported as `unfinished`, and migration goes on down the ranking. Its header is only copied if, just before, some tape had room for the next segment that needs a copy.
- A file that has become a stub is `migrated` even if its header's new copies found no room, with one copy or two.
- Migration only gives missing copies to the segments that are on the disk, and reads no tape to mend the others. So a file can be `migrated` and still be at risk, until it's scrubbed or recalled.
- A recalled segment stays on the disk only if there's room. Otherwise it's read from tape each time.
- One segment with no sound copy fails a whole `read_many`, and the error names its file and the last tape that was tried. The other segments still read, and overwriting the whole segment or removing the file gets rid of it.
- Of two copies, the one on a mounted tape is read first. If that doesn't decide, a repack reads its own tape, and otherwise it's the lower number.
- Damage is only found in a copy that's written or read. If a call fails before it has read the other copy, the damaged one goes stale when a later call does. A stale copy still shows whether it was found damaged.
- A repack keeps the copies in their order, on one tape if any has room for them all and holds none of their twins. Otherwise each goes to the same tape as the last if it can, and else to one that takes all the rest, or to the emptiest. Only if that would leave one without room are they placed by counting each as large as the largest.
- A repack is refused with no mount if the other tapes have too little room in all, or too little for the copies whose twins are on one of them. Any other refusal comes after it has read its copies.
- A repack replaces a copy that it finds damaged on its own tape, but not a twin that it finds damaged. If both are, the error names its own tape.
- A tape with nothing stale but copies that were spoiled as they were written is never worth repacking, even at 0%. A copy that's damaged after it was written counts once it has gone stale.
- A damaged position stays damaged after its tape is erased.
- A repack that meets damage can leave fewer blank tapes than `spare_tapes`. A spare that it began is then an ordinary tape, which migration fills.
- A repack that runs out of room because a copy was spoiled as it was written keeps the copies that it has moved, and doesn't erase the tape. A damaged copy whose bytes are nowhere else stops it before it moves any.
- A scrub mends the segments that had a current copy on its tape when it began. So once a read has made A's copy stale, it's a scrub of B, which holds the other, that mends the segment.
- A scrub puts a new copy on the scrubbed tape if it can, then on a tape of its folder, and begins a blank tape last. Keeping to two mounts comes before rejoining a folder.
- A scrub writes whatever fits, so a segment on the disk that lacks both copies may get just one. Its file is then `unmended`.
- Paths in a scrub's report and in the files at risk are in order of their bytes.
- A stale copy's label has the path that the file had when the copy was written.
- `:disk_full(needed)` is about the file as it is now. If making room migrates that same file, the next try can need more.
- A write past the end of a file fills the gap with zeros, which take up blocks.
- `create` and `rename` never replace what's there. A path can't have `.` or `..` in it, and extra slashes are ignored.
- A tape number or a position that's out of range is a caller's bug, and panics.
