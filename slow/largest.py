#!/usr/bin/env python3
"""slow/largest.py SERVER FETCH

Runs the largest file and the longest script through the built programs, and prints the time and
the server's peak memory. It takes some minutes, and needs 13 GB in the temporary folder.
"""
import filecmp
import hashlib
import os
import socket
import subprocess
import sys
import tempfile
import time
from pathlib import Path

SERVER, FETCH = map(os.path.abspath, sys.argv[1:])
TOKEN = "0123456789abcdef"
MAX_SIZE = 64 << 30


def offer_for_zeros(port, size, pair, old_size=MAX_SIZE):
    """Answers for every block with `pair`, and returns the words of the offer or the error."""
    with open("files/zeros", "wb") as file:
        file.truncate(size)
    # The timeout is far shorter than a pass over the file, so this relies on heartbeats.
    with socket.create_connection(("127.0.0.1", port), 20).makefile("rwb") as stream:
        stream.write(f"hello {TOKEN}\nfetch {old_size} {os.urandom(16).hex()} zeros\n".encode())
        while True:
            stream.flush()
            line = stream.readline()
            assert line, "the server closed the connection"
            match line.decode().split():
                case []:
                    pass
                case ["checksums", seed, _, block_size, _]:
                    answer = pair(int(seed), int(block_size))
                case ["run", _, count]:
                    stream.write(answer * int(count))
                case words:
                    return words


def true_pair(seed, block_size):
    return bytes(5) + hashlib.sha256(seed.to_bytes(8, "big") + bytes(block_size)).digest()[:8]


def largest_file(port):
    assert offer_for_zeros(port, MAX_SIZE + 1, true_pair) == ["error", "too_large"]
    offer = offer_for_zeros(port, MAX_SIZE, true_pair)
    assert offer[:4] == ["script", str(MAX_SIZE), "1", str(MAX_SIZE)]


def largest_spare(port):
    offer = offer_for_zeros(port, MAX_SIZE, true_pair, old_size=2 * MAX_SIZE)
    assert offer[:4] == ["script", str(MAX_SIZE), "1", str(MAX_SIZE)]


def false_alarm_at_every_offset(port):
    offer = offer_for_zeros(port, 1 << 30, lambda seed, block_size: bytes(13))
    assert offer[:4] == ["script", str(1 << 30), "1", "0"]


def refresh(port, mebibytes, spacing, old_name="db"):
    """Fetches a random file in which one byte of every `spacing` has changed. Returns the saving."""
    with open(f"copies/{old_name}", "wb") as old, open("files/db", "wb") as new:
        for _ in range(mebibytes):
            chunk = bytearray(os.urandom(1 << 20))
            old.write(chunk)
            chunk[8::spacing] = os.urandom(len(chunk[8::spacing]))
            new.write(chunk)
    command = [FETCH, f"--server=127.0.0.1:{port}", "--into=copies", "db"]
    report = subprocess.check_output(command, env={"TOKEN": TOKEN}, text=True)
    print(report, end="")
    assert filecmp.cmp("copies/db", "files/db", shallow=False)
    return int(report.split()[3].replace(",", ""))


def few_changes(port):
    refresh(port, 4096, 1 << 20)


def nothing_in_common(port):
    refresh(port, 1024, 16)


def more_changes_than_the_quota(port):
    refresh(port, 1024, 2048)
    refresh(port, 4096, 8192)


def more_blocks_than_a_question_has(port):
    assert refresh(port, 1100, 4096) > 1000 << 20


def draft_beside_an_unrelated_old_copy(port):
    assert refresh(port, 2048, 1 << 20, old_name=".db.part") > 2047 << 20
    assert sorted(os.listdir("copies")) == [".db.lock", "db"]


def main():
    os.mkdir("files")
    os.mkdir("copies")
    with socket.create_server(("127.0.0.1", 0)) as spare:
        port = spare.getsockname()[1]
    command = [SERVER, f"--listen=127.0.0.1:{port}", "--root=files"]
    server = subprocess.Popen(command, env={"TOKENS": f"ann:{TOKEN}"}, stdout=subprocess.PIPE)
    try:
        assert server.stdout.readline().startswith(b"listening")
        for case in (
            few_changes,
            largest_file,
            largest_spare,
            false_alarm_at_every_offset,
            nothing_in_common,
            more_changes_than_the_quota,
            more_blocks_than_a_question_has,
            draft_beside_an_unrelated_old_copy,
        ):
            start = time.monotonic()
            case(port)
            peak = Path(f"/proc/{server.pid}/status").read_text().split("VmHWM:")[1].split()[0]
            seconds = time.monotonic() - start
            print(f"{case.__name__}: {seconds:.0f} s, peak {int(peak) >> 10} MB", flush=True)
    finally:
        server.terminate()
        server.wait()


with tempfile.TemporaryDirectory() as folder:
    os.chdir(folder)
    main()
