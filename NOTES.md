# Notes

README.md explains the draft, the spare and the other words that these use.

## Rules that must always hold
1. A match on the quick checksum alone never causes a copy.
2. The lengths of all instructions add up to exactly the new file's size, and the bytes saved are those that I wasn't sent.
3. If my final file check fails, the server tries again with different checksums, and then with literal bytes. It never says "done" about a wrong file.
4. My old copy is only ever replaced by the very bytes that passed the final check, whatever arrives, however the download was pieced together and whatever is moved meanwhile. Exit 0 means that they're where I asked.
5. A drop or a stop costs me at most 64 KiB of what I'd downloaded, both on the wire and in the file's own bytes, and none with `--plain`. While my ticket lasts, it costs me none of the whole checksums that reached the server, and the same attempt carries on. So a line that lasts 2,000 bytes a connection gets there.
6. Only members get anything, and only files from the served folder.
7. `fetch` never goes on for ever without getting further.
8. Compression and a limit only change the cost, and never the file that I end up with. What I unpack is exactly the script, with the file's own bytes, and compressing never makes what a connection brings me more than 0.1% plus 1 KB longer.
9. With `--limit N`, at most N × (S + 1) bytes go each way in any stretch of S seconds, whatever pauses and however often `fetch` reconnects. The one exception is the lines that open each connection and the server's first reply to them, which a paused tunnel can save up.
10. `fetch` never makes my old copy's bytes readable by someone who couldn't read it when the connection began. So the draft starts with the old copy's permissions, and before each connection it and the spare lose any right that the old copy doesn't grant, but for their owner's right to write. If their group isn't the old copy's, they keep only what it grants to everyone, and if either side has an access list, only their owner's rights. They gain no right until the last step.
11. Stopping the server never puts a wrong byte into my download. It's just a lost connection, and an error never comes in the middle of a line, an insert or a packet.

## Other rules

### Files and folders
- A file's name has at most 240 bytes, with no slash, backslash or byte below a space, and doesn't begin with a dot. Subfolders aren't served.
- The server only follows a link that stays inside its folder.
- If a new version is renamed into place, open connections finish the old one, and a download that resumes after that is of the new one. A file that's written in place, or changed in any other way while it still has its name, ends the sessions that are reading it. `fetch` then tries again, and keeps what it has built if the bytes are the same. A writer that pauses for a whole session, or writes through a memory mapping, isn't noticed.
- A run works in the folder that `--into` named when it began. If that or the draft is moved or replaced, it notices by its next connection or its last step, but not while a script is arriving.
- A draft that's a link, or has a second name, is removed and begun again.
- There's one spare, and copies from it count as saved. A draft becomes the spare after a new version, a failed check or a last step that failed or was killed, or if it's too long or has a damaged label. But one that's shorter than the spare is emptied and not searched, unless it's a whole one that failed its check. The spare is never written to, so if it has a second name, it's copied before its permissions change. A link in its place is ignored.
- The lock is made for whoever may write in the folder then, whatever the umask: for its owner alone, or for its group and access list too. If those can't say who that is, as when the folder's owner may be outside its group, it's open to all. If it's removed, a second run still waits while the first has the same draft open.
- `fetch` ignores Ctrl-C, SIGTERM and a hangup during its last step.

### What's saved
- Only whole blocks have checksums, so up to 63 bytes at the end of an unchanged file are sent again.
- A round asks about at most 1,048,576 blocks, and the first unmatched stretch that doesn't fit gets the room that's left. So if every 4 KiB page changed, about 1 GiB is saved, however large the file is.
- Once a script has about 1,048,576 instructions, the search stops and the rest is sent as it is.
- The literal attempt copies nothing, so a second failed check costs the whole file.

### Connecting again
- A ticket lasts a day, and works only for the same member, version of the file and size of old copy. Any change to the file counts as a new version, even one to its permissions or one that puts its time back. Tickets are kept in memory: 10,000 of them, or 256 MiB of scripts and half-finished rounds together. The day of such rounds begins with their latest checksum. Losing a ticket costs the checksums again, but not what was downloaded.
- If the old copy or the spare has changed when `fetch` reconnects, it sends its checksums again, for the first attempt, and keeps what it has built. A retry's script is resumed regardless.
- Adding, changing or removing `--limit` between runs costs nothing. Adding or removing `--plain` keeps the draft, the script's ticket and the attempt, but half-finished rounds begin again.
- `fetch` connects again after setting a draft aside. If it has a draft and is asked for checksums, it first takes one more connection to learn which version is served, which costs the server a pass over the file.
- `fetch` waits up to a minute between connections. Those that only learn the version, or that the server can't compress, aren't failures, and don't count toward the 12 that it gives up after.
- Progress is leaving new bytes in the draft, or being asked for checksums further on than ever before in this run. Bytes that fail their check aren't progress. Rounds that begin again are repeats until they pass that point, even for a changed old copy, unless a draft was given up for a new version. Once the draft has been begun again 12 times without outgrowing the run's longest, building it is no longer progress.

### On the line
- Only what comes down is compressed, and not its heartbeats, receipts or last error line.
- A packet that unpacks to too much, or runs on past the end of the script, counts as a drop, and unpacking takes under 50 MB. An intact one that holds a wrong instruction ends the run.
- With a limit, `fetch` averages at least 90% of it while there's something to carry and the line and both machines keep up. It causes no timeout, slows no other member, and doesn't slow reading or copying the old copy. Its receipts cost at most 40 bytes a second, and are in the report.
- With both ends on one machine and no limit, a first download runs at over 20 MB a second and doesn't hold up other members.
- The server waits a minute for a caller's next line. But once a caller has given a limit or been asked for checksums, it waits ten after a heartbeat or part of a line.
- The report counts what `fetch` wrote and read, so after a drop it may count bytes as sent that never arrived. A run that exits with 2, or is stopped by a signal, prints no report.
