#!/usr/bin/env python3
"""slow/largest.py SERVER FETCH

Runs the largest file and the longest script through the built programs, and prints the time and
the server's peak memory. Give it optimized builds, since it checks their speed too, which a
script in test/ can't. It takes about twenty minutes, and needs 13 GB in the temporary folder.
"""
import filecmp
import hashlib
import os
import random
import socket
import subprocess
import sys
import tempfile
import time
import zlib
from pathlib import Path

SERVER, FETCH = map(os.path.abspath, sys.argv[1:])
TOKEN = "0123456789abcdef"
MAX_SIZE = 64 << 30
COMPRESS = "compress deflate\n"


def lines_of(stream):
    """Yields the server's lines, whether or not they come in packets."""
    contents = b""
    while line := stream.readline():
        if line.startswith(b"packet "):
            line = zlib.decompress(stream.read(int(line.split()[1]))[:-4], wbits=-15)
        elif line == b"\n":
            continue
        *lines, contents = (contents + line).split(b"\n")
        yield from lines
    raise EOFError("the server closed the connection")


def offer_for_zeros(port, size, pair, old_size=MAX_SIZE, option=""):
    """Answers for every block with `pair`, and returns the words of the offer or the error."""
    with open("files/zeros", "wb") as file:
        file.truncate(size)
    # A pass over the largest file takes longer than PROTOCOL.md's 60 s, so this relies on heartbeats.
    with socket.create_connection(("127.0.0.1", port), 60).makefile("rwb") as stream:
        request = f"fetch {old_size} {os.urandom(16).hex()} zeros\n"
        stream.write(f"hello {TOKEN}\n{option}{request}".encode())
        stream.flush()
        for line in lines_of(stream):
            match line.decode().split():
                case ["checksums", seed, _, block_size, _]:
                    answer = pair(int(seed), int(block_size))
                case ["run", _, count]:
                    stream.write(answer * int(count))
                    stream.flush()
                case words:
                    return words


def true_pair(seed, block_size):
    return bytes(5) + hashlib.sha256(seed.to_bytes(8, "big") + bytes(block_size)).digest()[:8]


def largest_file(port):
    assert offer_for_zeros(port, MAX_SIZE + 1, true_pair) == ["error", "too_large"]
    offer = offer_for_zeros(port, MAX_SIZE, true_pair)
    assert offer[:4] == ["script", str(MAX_SIZE), "1", str(MAX_SIZE)]


def largest_spare(port):
    offer = offer_for_zeros(port, MAX_SIZE, true_pair, old_size=2 * MAX_SIZE, option=COMPRESS)
    assert offer[:4] == ["script", str(MAX_SIZE), "1", str(MAX_SIZE)]


def false_alarm_at_every_offset(port):
    offer = offer_for_zeros(port, 1 << 30, lambda seed, block_size: bytes(13))
    assert offer[:4] == ["script", str(1 << 30), "1", "0"]


def long_estimate(port):
    offer = offer_for_zeros(port, 8 << 30, lambda seed, block_size: b"x" * 13, 8 << 30, COMPRESS)
    assert offer[:4] == ["script", str(8 << 30), "1", "0"]


def start_fetch(port, name="db", options=()):
    command = [FETCH, f"--server=127.0.0.1:{port}", "--into=copies", *options, name]
    return subprocess.Popen(command, env={"TOKEN": TOKEN}, stdout=subprocess.PIPE, text=True)


def first_downloads(port):
    """Four members each download 1 GB of text, which is slow to compress, beside a small file."""
    text = b"".join(b"%d\n" % number for number in range(2_000_000))
    Path("files/0").write_bytes(text * 70)
    Path("files/small").write_bytes(text[:1000])
    for name in "123":
        os.link("files/0", f"files/{name}")
    start, waits = time.monotonic(), []
    large = [start_fetch(port, name) for name in "0123"]
    while any(fetch.poll() is None for fetch in large):
        asked = time.monotonic()
        with socket.create_connection(("127.0.0.1", port), 20).makefile("rwb") as stream:
            stream.write(f"hello {TOKEN}\nfetch 0 - small\nfrom 0\n".encode())
            stream.flush()
            while stream.readline() != b"200\n":
                assert time.monotonic() - asked < 1
        waits.append(time.monotonic() - asked)
        time.sleep(0.05)
    speed = 70 * len(text) / (time.monotonic() - start)
    print(f"{speed / 1e6:.0f} MB a second each, and a small file within {max(waits):.3f} s")
    assert speed > 20e6 and all(fetch.wait() == 0 for fetch in large)
    for name in "0123":
        assert filecmp.cmp(f"copies/{name}", f"files/{name}", shallow=False)
        for path in f"copies/{name}", f"copies/.{name}.lock", f"files/{name}":
            os.remove(path)


def refresh(port, mebibytes, spacing, old_name="db", options=()):
    """Fetches a random file in which one byte of every `spacing` has changed. Returns the saving."""
    with open(f"copies/{old_name}", "wb") as old, open("files/db", "wb") as new:
        for _ in range(mebibytes):
            chunk = bytearray(os.urandom(1 << 20))
            old.write(chunk)
            chunk[8::spacing] = os.urandom(len(chunk[8::spacing]))
            new.write(chunk)
    return fetch_and_compare(port, options)


def fetch_and_compare(port, options=()):
    fetch = start_fetch(port, options=options)
    report = fetch.communicate()[0]
    assert fetch.returncode == 0
    print(report, end="")
    assert filecmp.cmp("copies/db", "files/db", shallow=False)
    return int(report.split()[3].replace(",", ""))


def few_changes(port):
    refresh(port, 4096, 1 << 20)


def nothing_in_common(port):
    refresh(port, 1024, 16)


def more_changes_than_the_quota(port):
    refresh(port, 1024, 2048, options=["--plain"])
    refresh(port, 1024, 2048)
    refresh(port, 4096, 8192)


def longest_script_with_a_limit(port):
    refresh(port, 1024, 2048, options=["--plain", "--limit=5000000"])
    refresh(port, 1024, 2048, options=["--limit=1000000000"])


def more_blocks_than_a_question_has(port):
    assert refresh(port, 1100, 4096) > 1000 << 20


def most_inserts_to_estimate(port):
    """Every other page of 4 GiB has changed, and each is cheaper to send than to ask about."""
    generator = random.Random(1)  # About one such page in ten million compresses badly.
    with open("copies/db", "wb") as old, open("files/db", "wb") as new:
        for number in range(1 << 20):
            page = generator.randbytes(8) * 512
            old.write(page)
            # The first few stay as they are, or the script would reach its quota and stop there.
            if number % 2 and number > 4096:
                page = page[:2000] + bytes([page[2000] ^ 1]) + page[2001:]
            new.write(page)
    assert fetch_and_compare(port) == (2048 + 8) << 20


def draft_beside_an_unrelated_old_copy(port):
    assert refresh(port, 2048, 1 << 20, old_name=".db.part") > 2047 << 20
    assert sorted(os.listdir("copies")) == [".db.lock", "db"]


def main():
    os.mkdir("files")
    os.mkdir("copies")
    with socket.create_server(("127.0.0.1", 0)) as spare:
        port = spare.getsockname()[1]
    command = [SERVER, f"--listen=127.0.0.1:{port}", "--root=files"]
    server = subprocess.Popen(command, env={"TOKENS": f"ann:{TOKEN}"}, stdout=subprocess.PIPE)
    try:
        assert server.stdout.readline().startswith(b"listening")
        for case in (
            first_downloads,
            few_changes,
            largest_file,
            largest_spare,
            false_alarm_at_every_offset,
            long_estimate,
            nothing_in_common,
            more_changes_than_the_quota,
            longest_script_with_a_limit,
            more_blocks_than_a_question_has,
            most_inserts_to_estimate,
            draft_beside_an_unrelated_old_copy,
        ):
            start = time.monotonic()
            case(port)
            peak = Path(f"/proc/{server.pid}/status").read_text().split("VmHWM:")[1].split()[0]
            seconds = time.monotonic() - start
            print(f"{case.__name__}: {seconds:.0f} s, peak {int(peak) >> 10} MB", flush=True)
            assert int(peak) << 10 < 300e6
    finally:
        server.terminate()
        server.wait()


with tempfile.TemporaryDirectory() as folder:
    os.chdir(folder)
    main()
