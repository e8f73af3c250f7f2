# Reviews

## 2027-01-08, at 763e8a7

I ran the built programs through a relay that can delay, slow, pause and drop the line, and that buffers as a tunnel does.

These went as they should:
- About 3,000 random refreshes, mixing drops, kills, new versions, `--plain` and `--limit`. Each left the served bytes, and none failed a check.
- Twelve-minute runs at `--limit 1000` and 1500, with a second run waiting for the same file. Another member beside 150 limited runs.
- Odd limits, odd and 240-byte names, empty files, contents that look like receipts or errors, and fetching into the served folder.

### Bugs

**1. With `--plain --limit`, stopping the server can put `error busy` into the download, or end the run.**

The right answer, in both cases below, is a lost connection that `fetch` carries on from, as it does without `--plain`. PROTOCOL.md says that an error comes in place of a line, and that in the middle of an insert the server "just cuts the connection". README.md says that `fetch` carries on from its last byte.

- *During an insert.* Serve 1,000,000 random bytes. Fetch them with `--plain --limit 200000` and no old copy, on a line that carries 100,000 bytes a second. After 3 s, send the server SIGTERM, and start it again when it has exited. `.db.part` then had 764,299 bytes, of which the last 11 were `error busy\n`. `fetch` built on them, said "the final check failed", and had to send checksums of the whole draft. It ended with the right file, after 3 connections, and reported 999,872 bytes saved though it had downloaded them all. That happened 4 times out of 4, and also on a fast line that was paused at the time.
- *During a question.* The old copy is 32 MiB of random bytes, and the served file has the byte at offset 2,000 of each 32 KiB changed. Fetch with `--plain --limit 10000`. Pause the line once 2,000 bytes have come down, and 1.5 s later restart the server in the same way. Then let the line go on. `fetch` said "the server broke the protocol" and exited with 1, without trying again, 4 times out of 4. The old copy was intact.

**2. After a pause of several minutes, the lowest limit is slightly exceeded.** This is small, but it's the ticket's first must-hold.

The old copy is 512 KiB of random bytes, and the served file has one byte of each 4 KiB changed. Fetch with `--limit 1000` through a tunnel that accepts connections and keeps their bytes while its line is paused. Pause it after 2 s, for 8 minutes, in which `fetch` reconnects 7 times. At most 1,000 × (S + 1) bytes may go up in any S seconds, "whatever pauses and however often `fetch` reconnects" (NOTES.md, rule 9). When the line came back, the worst stretch was about 60 bytes over. A pause of 5.5 minutes gave about 20 over, and one of 200 s stayed within the limit.

### For the owner to decide

These follow from gaps that the documents name, and I saw each of them.

- **`--plain --limit` can use far more of the line than N,** since TCP's headers aren't counted. The ticket's case 3 with `--plain` took 20,256 packets and 2.14 MB, both ways together, for a report of 1.09 MB. With no limit it took 922 packets and 1.14 MB. Compressed, the headers added only 7%.
- **A line with a long round trip falls well short of 90% of the limit.** At `--limit 100000`, a download averaged 94% with a round trip of 0.7 s, 70% with 1 s and 35% with 2 s. The ticket only excuses a line that can't keep up.
- **Several large refreshes at once take the server past NOTES.md's 300 MB.** For a 1 GiB file with a byte of each 2 KiB changed, it peaked at 278 MB for three limited runs, and at 373 MB for six unlimited ones. NOTES.md doesn't say whether its figure is for one at a time.
- **A file that's still being written replaces a good old copy, with no warning.** With 1 MiB written and the writer paused, `fetch` exited with 0, and a member's 2 MiB copy became that half.

## 2027-01-08, second review, at 5962226

The review above dwelt on limits and the line, so I looked at the files and folders at both ends, at what's saved, and at older programs. Its two bugs are still open, and I didn't try them again.

These went as they should:
- A served folder that's swapped while the server runs. Links of many kinds at both ends, and links, folders and pipes in place of the hidden files. Odd tokens, permissions, owners and `--into` paths.
- Removing the lock, the draft or the whole folder during a run, and then starting a second run. No wrong file was installed.
- An old copy that's written to all through a refresh, or cut short. A run that's suspended for 80 s.
- The real programs from before limits and from before compression, in all nine pairs, and their drafts carried on by today's `fetch`.
- 200 members at once, and 1,500 strangers who stay connected, also with only 256 file descriptors.
- Shifted, shuffled and vacuumed databases. First downloads of nine kinds of data, which all ran at over 100 MB a second.

### Bugs

**1. If the folder is moved and replaced during a run, `fetch` can replace the old copy with half a file, and report success.**

Serve 2,000,000 random bytes as `db`, with 2,000,000 other bytes in `copies/db`. Start `fetch --into copies --limit 400000 db`. After 2.5 s, do any one of these:
- `mv copies copies.bak && cp -a copies.bak copies`.
- Where `--into` is a link to `copies`, copy that folder with `cp -a` and point the link at the copy, as when moving to a larger disk.
- `mv copies copies.bak && mkdir copies && mv copies.bak/db copies/`. Then start a second `fetch --into copies`, and stop it with Ctrl-C after 1 s.
- In `copies`, `mv .db.part x && cp x .db.part`.

The right answer is to leave the served bytes in `db`, or else to exit with 1 and leave the old copy. "My old copy is only ever replaced by a file that passed the final check" (NOTES.md, rule 4), and README.md lists that as proved. A refresh can take hours, so a member may well tidy up during one.

`fetch` printed `db: 2,000,000 bytes, 0 saved, 1 instruction`, with nothing on standard error, and exited with 0. But `db` had only the first 355,599 to 1,000,719 bytes of the new file. In the last two cases, the old copy was left nowhere. That happened 7 times out of 7, one of them on a slow line with no `--limit`.

**2. After a failed run, a private old copy's bytes can go into a draft that anyone can read.**

The served file has 2,000,000 random bytes, and the old copy, with mode 0644, shares the first half. Run `fetch` while the server has no such file, so that it exits with 1. Then `chmod 600 db`, put the served file back, and fetch with `--limit 200000`. Stop that after 1.5 s.

The draft should have mode 0600, since it "has the old copy's permissions from the start" (NOTES.md), and "is as private as the old copy" (README.md). Nothing had been built when the old copy was made private.

`.db.part` had mode 0644, and held 1,000,000 bytes that were copied from the private file. After a new version, it became a `.db.spare` with mode 0644. The draft was also 0644 when there was no old copy during the failed run, and a private one was put there later. The finished file did get 0600.

### For the owner to decide

I saw each of these. All but the last follow from gaps or rules that the documents name.

- **`fetch` can give up on a line that's getting somewhere.** The old copy is 4 MiB of random bytes, one byte of each 64 KiB has changed, and a connection lasts 2,000 bytes. With `--plain`, I published a new version as the 16th connection began. Each of the next 12 got further through its checksums, but they counted as repeats, and `fetch` exited with 1 after 5 minutes. Run again, it finished in 7 connections.
- **A line that drops sooner than the server can search never gets the file.** With one byte changed in 1 GiB, and a drop every 4 s, `fetch` gave up after 14 connections, though only 243 bytes had to come down. At README.md's speeds, a drop every few minutes would do that to the largest files.
- **The quotas cost a lot once most pages of a large file change.** With one byte of each 2 KiB changed, 1,000 MiB of random bytes took 281 MB to download, and 1 GiB took 544 MB.
- **Stopped refreshes add up in the server's memory, even one at a time.** I stopped that 1,000 MiB refresh as its script began, eight times in turn, each into a new folder. The server's peak rose each time, from 183 MB to 314 MB, where NOTES.md says under 300.
- **A part that both moved and changed in every page is sent whole.** The old copy is A, B and C, each 8 MiB of random bytes. The new file is B with one byte of each 4 KiB changed, then A and C. No finer checksums were asked for, and 8.4 MB came down. PROTOCOL.md allows that, though they should pay.
- **A refresh can cost more than having no old copy.** The old copy is 600 zeros between two runs of 2,000 random bytes. The new file is 256 MiB of zeros between two runs of 5,000. It came as 524,290 instructions in 808 KB, where a first download took 397 KB.
