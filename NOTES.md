# Notes
README.md explains the terms that these rules use.

## Rules that must always hold
1. I read back exactly what I wrote, as long as its bytes are sound on the disk or in any current copy, and no scrub or repack loses them. If they're sound nowhere I'm told so, and never given wrong bytes.
2. Unless I delete the data myself, its disk blocks are released only when it has as many verified, current copies on tape as I set.
3. No two current copies of a segment are ever on the same tape.
4. A change that's refused leaves my files as they were, except that a write which fails as damaged may leave a recalled segment on the disk. The file's bytes and size are still as they were.
5. Listing a folder or reading a file's header never mounts a tape.
6. A read recalls only the segments that it touches, and mounts no tape twice, even if it meets damage. It writes nothing to tape.
7. Migration takes cold files in rank order, and stops as soon as I have the free space that I asked for.
8. Evicting writes nothing to tape, mounts no tape more than once, and leaves the files that I didn't name exactly as they were.
9. A copy is reported as stale exactly when no file needs it any more. That includes one that was found damaged, once its segment's bytes are found sound elsewhere.
10. The spares are for repacking. Neither migration nor a scrub takes the number of blank tapes below `spare_tapes`, or lowers it further if it's already below. With a spare, and no damage on any tape, a repack is never refused, and never leaves fewer blank tapes than it found.
11. A repack that meets no damage goes through if its copies would fit on the other tapes, apart from their twins, with each counted as large as the largest of them. If it's refused without meeting damage, it writes nothing to tape.
12. With no new damage, repacking the tapes that `worth_repacking` lists always ends in an empty list or a refusal.
13. A scrub mounts no tape more than twice, and changes no file's bytes, disk blocks or idle time. With nothing to mend, it writes nothing and mounts no other tape.
14. A file is at risk exactly when a segment that's off the disk has fewer current copies than I set, not counting any found damaged.

## Other rules that a user would notice
These are the ones that neither SPEC.md nor README.md gives.

### Files and reads
- `create` and `rename` never replace what's there. A path can't have `.` or `..` in it, and extra slashes are ignored.
- A write past the end of a file fills the gap with zeros, which take up blocks.
- `:disk_full(needed)` is about the file as it is now. If making room migrates that same file, the next try can need more.
- A file's idle time runs from the `now` of its latest read, write or resize, even if an earlier call gave a later time, or the read failed on a damaged copy. `header`, `info`, `list`, `rename` and an empty write don't count.
- A recalled segment stays on the disk only if there's room. Otherwise it's read from tape each time.
- One segment with no sound copy fails a whole `read_many`, and the error names its file and the last tape that was tried. The other segments still read.
- If both or neither of a segment's two copies are on mounted tapes, a repack reads its own tape first, and any other call reads the lower number first.

### Migrating and evicting
- A header is never released, so its copies aren't compared with the disk again. A file that's no larger than its header is only copied as a companion.
- Only a file that lacks a copy brings companions, and they only get tape that the chosen files surely don't need. They may still take tape that a later migration would have used, or that damage turns out to call for. A file can then be `unfinished` while a lower one that was copied as a companion is released.
- The tapes surely have room for some files if those would fit with just under a segment or a header unused at the end of each tape, and with no spare. With two copies, they have to fit in that way on each of two tapes, or twice over without the emptiest tape.
- A folder's new copies rejoin a tape that already has some of its files, if they all fit there. With two copies, that goes for each of the two. Rank decides between folders that want the same room.
- The folders that rejoin get room before the others, unless that may leave a chosen file short, and then room goes in rank order. With one copy, they go first if the tapes surely have room or every folder rejoins. With two, they go first if every segment then gets both copies.
- A file's segments are copied in order, up to the first that doesn't have room for each copy that it lacks. Then those that were copied are released, the file is `unfinished`, and migration goes on down the ranking.
- A header is only copied if, just before, there was room for the next segment that needs a copy. A file that has become a stub is `migrated` even if its header's new copies found no room.
- A file can be `migrated` and still be at risk, until it's scrubbed or recalled.
- Evicting reads no copy of a segment that lacks one. If it finds a copy damaged, it still compares the twin.

### Repacking
- A repack keeps the copies in their order, on one tape if any has room for them all and holds none of their twins. Otherwise each goes to the same tape as the last if it can, and else to one that takes all the rest, or to the emptiest. Only if that would leave one without room are they placed by counting each as large as the largest. A repack that only fits because a spoiled copy turns the rest to better tapes goes through too.
- A repack is refused with no mount if the other tapes have too little room in all, or too little for the copies whose twins are on one of them. Any other refusal comes after it has read its copies, and none erases the tape.
- A segment whose bytes are sound nowhere stops a repack before it moves any copy, and the error names the repack's own tape.
- A tape with nothing stale but spoiled copies is never worth repacking, even at 0%. A copy that's damaged after it was written counts once it has gone stale.

### Tapes, damage and scrubs
- A tape number or a position that's out of range is a caller's bug, and panics.
- A flaw stays after its tape is erased.
- Damage is only found in a copy that's written or read. If a call fails before it has read the twin, the damaged copy goes stale when a later call does.
- A stale copy still shows whether it was found damaged, and its label has the path that the file had when the copy was written.
- A scrub mends the segments that had a current copy on its tape when it began, and not those whose copy there had already gone stale.
- A scrub puts a new copy on the scrubbed tape if it can, then on a tape of its folder, and begins a blank tape last. Keeping to two mounts comes before rejoining a folder.
- A scrub writes whatever fits, so a segment on the disk that lacks both copies may get just one. Its file is then `unmended`.
- Paths in a scrub's report and in the files at risk are in order of their bytes.
