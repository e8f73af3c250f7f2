# Notes

## Open questions
- May the limit's exception for opening lines cover the server's first reply too? Today it does. A tunnel that has stood still passes on each abandoned connection's request, and the server answers it like any other. README.md gives the largest total for each direction.
- Should a lock follow a folder that's shared only after the lock was made? Today it doesn't, and has to be removed once, as README.md says. To follow by itself, it would have to be open to everyone from the start, so that any user of the machine could hold up a run.

## Rules that must always hold
1. A match on the quick checksum alone never causes a copy.
2. The lengths of all instructions add up to exactly the new file's size, and the bytes saved are those that I wasn't sent.
3. If my final file check fails, the server tries again with different checksums, and then with literal bytes. It never says "done" about a wrong file.
4. My old copy is only ever replaced by the very bytes that passed the final check, whatever arrives, however the download was pieced together and whatever is moved meanwhile. Exit 0 means that they're where I asked.
5. A drop costs me at most 64 KiB of what I'd downloaded, and none with `--plain`. It doesn't cost me the checksums that I've already sent, within the limits below.
6. Only members get anything, and only files from the served folder.
7. `fetch` never goes on for ever without getting further.
8. Compression only changes the cost. What I unpack is exactly the script, with the file's own bytes, and compressing never makes what a connection brings me more than 0.1% plus 1 KB longer.
9. With `--limit N`, at most N × (S + 1) bytes go each way in any stretch of S seconds, whatever pauses and however often `fetch` reconnects. The one exception is the lines that open each connection, which a paused tunnel can save up.
10. The limit never changes the file that I end up with.
11. `fetch` never makes my old copy's bytes readable by someone who couldn't read it when the connection began.
12. Stopping the server never puts a wrong byte into my download. It's just a lost connection, and an error never comes in the middle of a line, an insert or a packet.

## Other rules
- A member is whoever has a token that the operator listed, and every member may fetch every file.
- Nothing is encrypted, not even the token.
- Checksums don't count against the bytes saved, and what compression spares isn't counted as saved. Offsets and lengths speak of the file's own bytes.
- Everything that comes down is compressed, except heartbeats, receipts and a last error line, unless `fetch` has `--plain` or another caller doesn't ask. Nothing that goes up is. The server prepares nothing and writes no files.
- The 64 KiB that a drop or a stop may cost holds both on the wire and in the file's own bytes. A line that lasts 2,000 bytes a connection gets there.
- Compressed bytes that are damaged, unpack to more than a packet may hold or run on past the end of the script count as a dropped line. Unpacking takes under 50 MB, and the draft never outgrows the offered size. An intact packet that holds a wrong instruction ends the run, as it does with `--plain`.
- If the server doesn't know compression, `fetch` does without it for the rest of that run. The connection that found that out is in the report, but isn't a failure and doesn't count toward the 12.
- Adding or removing `--plain` between runs keeps the draft, the script's ticket and the attempt. Half-finished rounds begin again.
- A compressed refresh doesn't ask for finer checksums that would cost more than sending, compressed, all the bytes that they might save. The first round is always asked.
- The report counts what `fetch` wrote and read, so after a drop it may count bytes as sent that never arrived. A run that exits with 2, or is stopped by a signal, prints no report.
- A limit is a whole number from 1,000 to 1,000,000,000. It counts what the report counts, so not TCP's own headers. It's for one run, and may be added, changed or removed between runs at no cost.
- With a limit, `fetch` averages at least 90% of it while there's something to carry and the line and both machines keep up. It causes no timeout, slows no other member, and doesn't slow reading or copying the old copy.
- So that a pause can't pile up in a buffer, each end keeps at most 0.8 seconds' worth ahead of what the other has read. So the line rests during a longer copy, and one whose round trip takes over 0.7 seconds doesn't count as keeping up. The receipts that this takes cost at most 40 bytes a second, and are in the report.
- If the server doesn't know limits, a run with one says that the server is too old, and exits with 1 after that one connection.
- With both ends on one machine and no limit, a first download runs at over 20 MB a second and doesn't hold up other members. A fresh server stays under 300 MB for one refresh, even at the largest inputs.
- A file that's open for writing is served, so publishers must rename. Otherwise a member can get a file that's half written, with no warning, if the writer pauses for a whole session or writes through a memory mapping.
- A file's name has at most 240 bytes, with no slash, backslash or byte below a space, and doesn't begin with a dot. Subfolders aren't served.
- A link is followed only if it stays inside the folder, at either end. If the old copy is a link, `fetch` replaces the link, and leaves the file that it led to.
- Only whole blocks have checksums, so up to 63 bytes at the end of an unchanged file are sent again.
- A round asks about at most 1,048,576 blocks, and the first unmatched stretch that doesn't fit gets the room that's left. So if every 4 KiB page changed, about 1 GiB is saved, however large the file is, and that's enough.
- Once a script has about 1,048,576 instructions, the search stops and the rest is sent as it is.
- A ticket lasts a day, and works only for the same member, version of the file and size of old copy. Any change to the file counts as a new version, even one to its permissions or one that puts its time back. Tickets are kept in memory: 10,000 of them, or 256 MiB of scripts and half-finished rounds together. The day of such rounds begins with their latest checksum. Losing a ticket costs the checksums again, but not what was downloaded.
- If the old copy or the spare has changed when `fetch` reconnects, it sends its checksums again, for the first attempt, and keeps what it has built. A retry's script is resumed regardless.
- After a drop or a stop, the rounds carry on from the last whole checksum that reached the server, in the same attempt. The server repeats its own searching.
- If a new version is renamed into place, open connections finish the old one. A download that resumes after that is of the new one.
- After a new version, a failed check or a killed last step, the draft is set aside as the spare, `.NAME.spare`, and is searched along with the old copy. So is a draft that's too long or has a damaged label. Copies from the spare count as saved. The literal attempt copies nothing, so a second failed check costs the whole file.
- There's one spare. A draft that's shorter than it is emptied and not searched, unless it's a whole one that failed its check. The spare is never written to, and is removed in the last step. A link in its place is ignored.
- `fetch` connects again after setting a draft aside. If it has a draft and is asked for checksums, it first takes one more connection to learn which version is served, which costs the server a pass over the file.
- A file that's written in place ends the sessions that are reading it, and `fetch` tries again. So does any other change that ends a ticket, as long as the file still has its name. `fetch` keeps what it has built if the bytes are the same.
- `fetch` gives up after 12 connections in a row without progress, waiting up to a minute between them. It exits with 1 then or on any other failure, and with 2 for a bad option or no token.
- Progress is leaving new bytes in the draft, or being asked for checksums further on than ever before in this run. Bytes that fail their check aren't progress, and a connection that only learns the version isn't counted either way. Rounds that begin again are repeats until they pass that point, even for a changed old copy, unless a draft was given up for a new version. Once the draft has been begun again 12 times without outgrowing the run's longest, building it is no longer progress.
- `fetch` needs room for the old copy, the new one and the spare. It builds in `.NAME.part`, with `.NAME.label` beside it, and the draft has the old copy's permissions from the start. A draft that's a link, or has a second name, is removed and begun again. Two runs for one file take turns by `.NAME.lock`, which stays. If that's removed, the second still waits while the first has the same draft open.
- The lock is made for whoever may write in the folder then, whatever the umask: for its owner alone, or for its group and access list too. If those can't say who that is, as when the folder's owner may be outside its group, it's open to all.
- A run works in the folder that `--into` named when it began. If that or the draft is moved or replaced, it notices by its next connection or its last step, but not while a script is arriving.
- Before each connection, the draft and the spare lose any right that the old copy doesn't grant, but for their owner's right to write. They never gain one until the last step. If their group isn't the old copy's, they keep only what it grants to everyone, and if either side has an access list, only their owner's rights. A spare that has to change and has a second name is copied first.
- `fetch` ignores Ctrl-C, SIGTERM and a hangup during its last step, which syncs the finished file and renames it. If that step fails or is killed, the next run searches the finished draft.
