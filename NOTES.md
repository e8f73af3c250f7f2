# Notes

## Open questions
- **Should a download that's thrown away be used as an old copy?** After a failed check, a new version, or a failed or killed last step, everything is downloaded again. So a member whose connection drops never finishes a file that's replaced more often than it can be downloaded. Searching the draft too would save most of that, and needs room for a third copy.
- **Should the rounds of checksums be resumable?** Here only the script is. A connection that never lasts through the rounds and the digest, which take minutes for the largest files, gets nowhere. Resuming them means keeping half-made scripts on the server.

## Rules that must always hold
1. A match on the quick checksum alone never causes a copy.
2. The lengths of all instructions add up to exactly the new file's size, and the bytes saved are those that I wasn't sent.
3. If my final file check fails, the server tries again with different checksums, and then with literal bytes. It never says "done" about a wrong file.
4. My old copy is only ever replaced by a file that passed the final check.
5. When my connection drops, I carry on where I stopped, and don't download the same bytes again.
6. Only members get anything, and only files from the served folder.

## Other rules
- A member is whoever has a token that the operator listed, and every member may fetch every file.
- Nothing is encrypted, not even the token.
- Checksums don't count against the bytes saved.
- A file that's open for writing is served, so publishers must rename. Otherwise a member can get a file that's half written, with no warning, if the writer pauses for a whole session or writes through a memory mapping.
- A file's name has at most 240 bytes, with no slash, backslash or byte below a space, and doesn't begin with a dot. Subfolders aren't served.
- A link is followed only if it stays inside the folder, at either end. If the old copy is a link, `fetch` replaces the link, and leaves the file that it led to.
- Only whole blocks have checksums, so up to 63 bytes at the end of an unchanged file are sent again.
- A round asks about at most 1,048,576 blocks, and the first unmatched stretch that doesn't fit gets the room that's left. So if every 4 KiB page changed, about 1 GiB is saved, however large the file is, and that's enough.
- Once a script has about 1,048,576 instructions, the search stops and the rest is sent as it is.
- A ticket lasts a day, and works only for the same member, version of the file and size of old copy. Any change to the file counts as a new version, even one to its permissions or one that puts its time back. Tickets are kept in memory: 10,000 of them, or 256 MiB of scripts. Losing one costs the checksums again, but not what was downloaded.
- If the old copy has changed when `fetch` reconnects, it sends its checksums again and keeps what it has built. A retry is resumed regardless.
- Resuming begins with the script. A connection that's lost during the rounds of checksums repeats them. If they were a retry's rounds, it goes back to the first attempt, since a failed check ends a ticket.
- If a new version is renamed into place, open connections finish the old one. A download that resumes after that starts over.
- A file that's written in place ends the sessions that are reading it, and `fetch` tries again. So does any other change that ends a ticket, as long as the file still has its name. `fetch` keeps what it has built if the bytes are the same.
- `fetch` gives up after 12 connections in a row that add nothing to its draft, waiting up to a minute between them. It exits with 1 then or on any other failure, and with 2 for a bad option or no token.
- `fetch` needs room for both copies. It builds in `.NAME.part`, with `.NAME.label` beside it, and the draft has the old copy's permissions from the start. A draft that's a link, or has a second name, is removed and begun again. Two runs for one file take turns by `.NAME.lock`, which stays.
- `fetch` ignores Ctrl-C, SIGTERM and a hangup during its last step, which syncs the finished file and renames it. If that step fails or is killed, the next run starts over.
