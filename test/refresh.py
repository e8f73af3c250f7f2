#!/usr/bin/env python3
"""Runs the built programs on a real SQLite database, over real sockets."""
import hashlib
import io
import os
import random
import socket
import sqlite3
import zlib
from pathlib import Path

from harness import PORT, TOKEN, finish, new_home, publish, run_tests, start_fetch


def make_databases():
    """Returns a database of about 50 MB, and the same with 600 rows changed."""
    rng = random.Random(1)
    db = sqlite3.connect("items.db")
    db.execute("create table items (id integer primary key, price integer, photo blob)")
    add = "insert into items (price, photo) values (1000, ?)"
    db.executemany(add, ((rng.randbytes(230),) for _ in range(200_000)))
    db.commit()
    old = Path("items.db").read_bytes()
    for _ in range(200):
        db.execute("update items set price = 2000 where id = ?", (rng.randrange(200_000),))
        db.execute("delete from items where id = ?", (rng.randrange(200_000),))
        db.execute(add, (rng.randbytes(230),))
    db.commit()
    db.close()
    return old, Path("items.db").read_bytes()


OLD, NEW = make_databases()


def test_little_crosses_the_network():
    publish(NEW)
    home = new_home(OLD)
    (home / "db").chmod(0o640)
    run = finish(home)
    assert run.up + run.down < len(NEW) / 100
    assert (home / "db").stat().st_mode & 0o777 == 0o640


def test_no_byte_is_downloaded_twice():
    publish(NEW)
    run = finish(new_home() / "missing", drop_after=12_345_678, arguments=["--plain", "db"])
    assert run.connections >= 4
    assert run.down < len(NEW) + 200 * run.connections


def test_members_fetch_at_once():
    publish(NEW)
    homes = [new_home(OLD) for _ in range(8)]
    for run, home in [(start_fetch(home, "db"), home) for home in homes]:
        assert run.wait(120) == 0 and (home / "db").read_bytes() == NEW


def checksums(block, seed, strong_size):
    total = 0
    for byte in block:
        total = (total + byte) * seed % 2**64
    strong = hashlib.sha256(seed.to_bytes(8, "big") + block).digest()
    return total.to_bytes(8, "big")[:5] + strong[:strong_size]


class Packets(io.RawIOBase):
    """What a compressed connection brings, once it's unpacked."""

    def __init__(self, wire):
        self.wire, self.contents = wire, b""

    def readable(self):
        return True

    def readinto(self, buffer):
        while not self.contents:
            line = self.wire.readline()
            if line.startswith(b"packet "):
                body = self.wire.read(int(line.split()[1]))
                self.contents = zlib.decompress(body[:-4], wbits=-15)
                assert zlib.crc32(self.contents).to_bytes(4, "big") == body[-4:]
                assert 0 < len(self.contents) <= 64_512 and len(body) <= len(self.contents) + 9
            elif line != b"\n":
                assert line.startswith(b"error ")
                self.contents = line
        size = min(len(buffer), len(self.contents))
        buffer[:size], self.contents = self.contents[:size], self.contents[size:]
        return size


def python_fetch(name, described, old, compress=False):
    """A caller written from PROTOCOL.md. It sends checksums of `described`, but copies from `old`.

    Returns the server's last line, the file, and the bytes that each script saved.
    """
    stream = socket.create_connection(("127.0.0.1", PORT), 30).makefile("rwb")
    option = "compress deflate\n" if compress else ""
    stream.write(f"hello {TOKEN}\n{option}fetch {len(old)} - {name}\n".encode())
    down = io.BufferedReader(Packets(stream)) if compress else stream
    built, savings = b"", []
    while True:
        stream.flush()
        match down.readline().decode().split():
            case ["checksums", *numbers]:
                seed, strong_size, block_size, _ = map(int, numbers)
            case ["run", offset, count]:
                for at in range(int(offset), int(offset) + int(count) * block_size, block_size):
                    stream.write(checksums(described[at : at + block_size], seed, strong_size))
            case ["script", size, instruction_count, saved, _, _]:
                built = b""
                savings.append(int(saved))
                stream.write(b"from 0\n")
            case ["copy" | "insert", number, length, *origin]:
                built += old[int(origin[0]) :][: int(length)] if origin else down.read(int(length))
                if number == instruction_count:
                    assert len(built) == int(size)
                    stream.write(f"check {hashlib.sha256(built).hexdigest()}\n".encode())
            case ["retry"]:
                pass
            case last:
                return " ".join(last), built, savings


def test_the_protocol_is_as_documented():
    old = random.Random(2).randbytes(128_000)
    new = old[64_000:] + b"fresh" + old[:64_000]
    Path("files/small").write_bytes(new)
    for compress in False, True:
        assert python_fetch("small", old, old, compress) == ("done", new, [128_000])
        assert python_fetch("small", old, old[::-1], compress) == ("done", new, [128_000, 128_000, 0])
    publish(NEW)
    assert python_fetch("db", b"", b"", compress=True) == ("done", NEW, [0])
    assert python_fetch("missing", b"", b"", compress=True) == ("error not_found", b"", [])


def test_links_and_pipes_give_nothing_away():
    os.symlink("../items.db", "files/link")
    os.mkfifo("files/pipe")
    assert python_fetch("link", b"", b"") == ("error unreadable", b"", [])
    assert python_fetch("pipe", b"", b"") == ("error not_found", b"", [])


run_tests(globals())
