# Protocol

One TCP connection fetches one file. A line ends with LF and has at most 1,024 bytes. Numbers are decimal, and sizes and offsets count bytes.

    caller: hello TOKEN
    caller: limit BYTES_A_SECOND                  optional
    caller: compress deflate                      optional
    caller: fetch OLD_SIZE TICKET NAME            TICKET is - if there's none

    server: checksums SEED STRONG_SIZE BLOCK_SIZE RUN_COUNT    \
    server: run OFFSET BLOCK_COUNT                 (RUN_COUNT)  > any number of rounds
    caller: <the checksums of those blocks>                    /

    server: script SIZE INSTRUCTION_COUNT SAVED DIGEST TICKET
    caller: from OFFSET                           0, unless it's resuming
    server: copy NUMBER LENGTH OLD_OFFSET         \ until the lengths add up
    server: insert NUMBER LENGTH, <LENGTH bytes>  / to SIZE - OFFSET
    caller: check DIGEST                          of the file that it built
    server: done, or retry

## Checksums
For each block of each run, in order, the caller sends 5 bytes of quick checksum and then STRONG_SIZE bytes of strong checksum, with nothing around them.

- **Quick:** start with `sum = 0`, and for each byte set `sum = (sum + byte) * SEED mod 2^64`. Send the first 5 of its 8 big-endian bytes.
- **Strong:** the first bytes of the SHA-256 of SEED's 8 big-endian bytes followed by the block.

The first round covers every whole block of the old copy. Its block size is the smallest of 64, 256, 1024… whose square is at least the larger file's size. Each later round has smaller blocks, down to 64 bytes, and covers only unused parts of the old copy beside unmatched stretches. A round is left out if its blocks don't fit, or if it should cost more than it saves.

OLD_SIZE may be up to 128 GiB, so a caller can offer two files end to end as its old copy. `fetch` puts a draft that it couldn't finish in front.

## The script
Instructions are numbered from 1, and each adds LENGTH bytes to the end of the new file. SAVED is the total length of the copies. A DIGEST is a whole file's SHA-256, in lower-case hex.

If the caller's digest is wrong, the server says `retry` and starts the rounds again, with another seed and 16-byte strong checksums. If it's wrong again, `retry` is followed by a script of one insert. After that comes `error check_failed`.

## Resuming
A caller that was cut off connects again and sends the script's TICKET. If the server still has that script, and the file is unchanged, it skips the rounds. Otherwise it makes a new script as usual. The server can only compare the old copy's size, so a caller whose old copy has changed should send no ticket.

Either way, if DIGEST is the same as before, the caller keeps what it has built and sends that size as OFFSET. If that's partway through an instruction, the rest of it comes first, under its own number.

### Resuming the rounds
This is optional, and needs no other lines. If TICKET isn't a script's, the server keeps the checksums that arrive under it. So a caller that has no ticket makes one up, of 32 random lower-case hex digits, and sends it until it's offered a script. It needs a new one whenever its old copy changes.

When it comes back with that ticket, it's only asked about the blocks whose checksums hadn't wholly arrived. What's left of each round then comes as several `checksums` questions, with few runs at first. As with a script, the member, the file's version and OLD_SIZE have to be the same, within a day, or else the rounds begin again.

After a failed check, the failed script's TICKET resumes the retry in the same way. It does so even with another OLD_SIZE, though the retry's rounds then begin again. So a caller can hang up after `retry`, and come back with what it built as part of its old copy.

## Compression
A caller asks for it by sending `compress deflate` between `hello` and `fetch`, and needn't wait for an answer. From then on, all that the server sends on that connection comes in packets, apart from heartbeats, receipts and an `error` line, which come between packets just as they are. What the caller sends doesn't change.

    server: packet SIZE, <SIZE bytes>

The last 4 of those bytes are the CRC-32 of the packet's contents, as gzip and zip work it out, big-endian. The rest are the contents as one whole raw DEFLATE stream (RFC 1951), which refers to no other packet. In Python:

    contents = zlib.decompress(body[:-4], wbits=-15)
    assert zlib.crc32(contents) == int.from_bytes(body[-4:], "big")

The packets' contents, end to end, are the lines and fresh bytes that this page describes, so every size and offset in them still counts the file's own bytes. A packet may end anywhere in a line or an insert, but the server sends all that it has before it waits for the caller.

A packet holds from 1 to 64,512 bytes, and SIZE is at most 9 more than it holds. A connection's first packets are short, so that one that soon drops still brings something. If a packet breaks these limits or fails its check, use none of it, hang up and resume.

A server from before compression answers `error bad_request`, so connect again without asking. A script's ticket works with or without compression.

## A limit
A caller asks the server to send at most N bytes a second by sending `limit N` right after `hello`, and needn't wait for an answer. N is from 1,000 to 1,000,000,000. A *piece* is N / 20 bytes, rounded down. The server sends at most a piece at a time, and after a pause at most two. The caller paces what it sends itself.

Paced bytes could still pile up in a buffer during a pause, and cross the line all at once later. So with a limit, each end says what it has read, by *receipts*. A receipt is the line `+`.

- The caller sends one for each piece's worth of the server's bytes that it reads, as they are on the wire, apart from heartbeats and receipts.
- The server sends one for each piece's worth of checksums that it reads.

Both counts run through the whole connection, and what's left over counts toward the next receipt. An end sends all the receipts that it owes before it waits or answers, so the other knows how many to read before the answer begins. Neither gets more than 16 pieces ahead of its receipts. The server waits for one through 10 minutes of silence, and cuts the connection if anything else but a heartbeat comes in its place.

A server from before limits answers `error bad_request`. A ticket works with any limit or none.

## Silence and errors
Each end gives up after 60 seconds of silence, except that the server waits 10 minutes for checksums, and each end waits as long for the other to read. After `hello`, an end that's busy may send empty lines before any line, and the other ignores them. The server also sends them while checksums are arriving.

In place of any line, the server may send `error REASON`, and close the connection. If it has to stop in the middle of a line, an insert or a packet, or while it waits for a receipt, it just cuts the connection.

| Reason | Meaning |
|-|-|
| `bad_request` | A line is malformed, out of range or out of turn |
| `denied` | The token isn't a member's |
| `not_found`, `too_large`, `unreadable` | The file is missing, is over 64 GiB or can't be read |
| `changed` | The file was written to during the session. Try again |
| `busy` | The server is full or stopping, or this address has sent too many wrong tokens. Try again |
| `check_failed` | The check failed even with literal bytes |
