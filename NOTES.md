# Notes

## Open questions about the spec
- **Is the disk simulated too?** The spec only says so of the tapes. Here both are in memory, and nothing outlives the program.
- **What are "folder companions"?** Here they're the other cold files directly in the same folder. They're copied beside the chosen file, but keep their disk blocks until their own turn, since releasing them would break the rank order.
- **How recently must a copy have been verified?** A tape can decay after it's written, so here a copy is read back and compared with the disk at the moment of release. That can cost a mount.
- **May a companion cost a chosen file its room on a damaged tape?** Room is set aside before anything is written, and damage only shows afterward. So here it can: the chosen file is then `unfinished`, and the companion may be released in its place. Ruling that out would mean writing companions last, away from their folders.
- **May companions take tape that a later migration will need?** Here they only leave room for the files that the same call chose. So near the end of the tapes, a later call can find its top file `unfinished`, and release a lower one that was copied as a companion. The alternative is to keep room for every eligible file that outranks a companion, and so copy fewer.
- **Should migration keep a tape free for repacking?** Here it fills them all. After that no tape with a current copy can be repacked, even if all are 90% stale and the disk has those bytes too, until every file on one tape is removed or overwritten. The alternative is a reserve, which holds no data.
- **Should migration group its writes by tape?** The spec only asks that of reads. Here folders are written in rank order, each to its own tape, so with one drive a new file in each of 1,000 folders on 4 tapes can take 1,000 mounts. Grouping would take about 4, but damage near the end of the tapes could then leave any chosen file `unfinished`, whatever its rank.
- **How do size and idle time combine?** Here the rank is their product.

## Rules that must always hold
1. I read back exactly what I wrote, wherever it's kept. If the only copy is damaged I'm told so, and never given wrong bytes.
2. Unless I delete the data myself, its disk blocks are released only when a verified, current copy is on tape.
3. Listing a folder or reading a file's header never mounts a tape.
4. Migration takes cold files in rank order, and stops as soon as I have the free space that I asked for.
5. A read recalls only the segments that it touches, and mounts no tape twice.
6. A copy is reported as stale exactly when no file needs it any more.
7. A change that's refused leaves my files as they were.

## Other rules that a user would notice
- Reading, writing and resizing make a file warm, even when the read fails on a damaged copy. `header`, `info`, `list`, `rename` and an empty write don't.
- A file's idle time runs from the `now` of its latest use, even if an earlier call gave a later time.
- A file that's no larger than its header is never migrated, but is copied as a companion.
- A file that already has all of its copies brings no companions.
- Companions only get tape that the chosen files surely don't need, so near the end of the tapes they're left out.
- A folder's new copies go to a tape that already has some of its files, if they all fit there.
- A file's segments are copied in order, up to the first that no tape has room for. Then those that were copied are released, the file is reported as `unfinished`, and migration goes on down the ranking. Its header is only copied if, just before, some tape had room for the next segment that needs a copy.
- A recalled segment stays on the disk only if there's room. Otherwise it's read from tape each time.
- One damaged segment fails a whole `read_many`, and the error names its file. The other segments still read, and overwriting the whole segment or removing the file gets rid of it.
- A damaged copy is only marked stale if it's found as it's written or at release. A segment's only copy stays current, damaged or not.
- A repack keeps the copies in their order, on one tape if any has room for them all. If the other tapes have too little room in all, it moves none.
- A damaged position stays damaged after its tape is erased.
- A repack that runs out of room keeps the copies that it has moved, and doesn't erase the tape. A damaged copy whose bytes are nowhere else stops it before it moves any.
- A stale copy's label has the path that the file had when the copy was written.
- `:disk_full(needed)` is about the file as it is now. If making room migrates that same file, the next try can need more.
- A write past the end of a file fills the gap with zeros, which take up blocks.
- `create` and `rename` never replace what's there. A path can't have `.` or `..` in it, and extra slashes are ignored.
- A tape number or a position that's out of range is a caller's bug, and panics.
