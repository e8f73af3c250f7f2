# Reviews

## 2027-01-08, at 763e8a7

I ran the built programs through a relay that can delay, slow, pause and drop the line, and that buffers as a tunnel does.

These went as they should:
- About 3,000 random refreshes, mixing drops, kills, new versions, `--plain` and `--limit`. Each left the served bytes, and none failed a check.
- Twelve-minute runs at `--limit 1000` and 1500, with a second run waiting for the same file. Another member beside 150 limited runs.
- Odd limits, odd and 240-byte names, empty files, contents that look like receipts or errors, and fetching into the served folder.

### Bugs

**1. With `--plain --limit`, stopping the server can put `error busy` into the download, or end the run.**

The right answer, in both cases below, is a lost connection that `fetch` carries on from, as it does without `--plain`. PROTOCOL.md says that an error comes in place of a line, and that in the middle of an insert the server "just cuts the connection". README.md says that `fetch` carries on from its last byte.

- *During an insert.* Serve 1,000,000 random bytes. Fetch them with `--plain --limit 200000` and no old copy, on a line that carries 100,000 bytes a second. After 3 s, send the server SIGTERM, and start it again when it has exited. `.db.part` then had 764,299 bytes, of which the last 11 were `error busy\n`. `fetch` built on them, said "the final check failed", and had to send checksums of the whole draft. It ended with the right file, after 3 connections, and reported 999,872 bytes saved though it had downloaded them all. That happened 4 times out of 4, and also on a fast line that was paused at the time.
- *During a question.* The old copy is 32 MiB of random bytes, and the served file has the byte at offset 2,000 of each 32 KiB changed. Fetch with `--plain --limit 10000`. Pause the line once 2,000 bytes have come down, and 1.5 s later restart the server in the same way. Then let the line go on. `fetch` said "the server broke the protocol" and exited with 1, without trying again, 4 times out of 4. The old copy was intact.

**2. After a pause of several minutes, the lowest limit is slightly exceeded.** This is small, but it's the ticket's first must-hold.

The old copy is 512 KiB of random bytes, and the served file has one byte of each 4 KiB changed. Fetch with `--limit 1000` through a tunnel that accepts connections and keeps their bytes while its line is paused. Pause it after 2 s, for 8 minutes, in which `fetch` reconnects 7 times. At most 1,000 × (S + 1) bytes may go up in any S seconds, "whatever pauses and however often `fetch` reconnects" (NOTES.md, rule 9). When the line came back, the worst stretch was about 60 bytes over. A pause of 5.5 minutes gave about 20 over, and one of 200 s stayed within the limit.

### For the owner to decide

These follow from gaps that the documents name, and I saw each of them.

- **`--plain --limit` can use far more of the line than N,** since TCP's headers aren't counted. The ticket's case 3 with `--plain` took 20,256 packets and 2.14 MB, both ways together, for a report of 1.09 MB. With no limit it took 922 packets and 1.14 MB. Compressed, the headers added only 7%.
- **A line with a long round trip falls well short of 90% of the limit.** At `--limit 100000`, a download averaged 94% with a round trip of 0.7 s, 70% with 1 s and 35% with 2 s. The ticket only excuses a line that can't keep up.
- **Several large refreshes at once take the server past NOTES.md's 300 MB.** For a 1 GiB file with a byte of each 2 KiB changed, it peaked at 278 MB for three limited runs, and at 373 MB for six unlimited ones. NOTES.md doesn't say whether its figure is for one at a time.
- **A file that's still being written replaces a good old copy, with no warning.** With 1 MiB written and the writer paused, `fetch` exited with 0, and a member's 2 MiB copy became that half.
