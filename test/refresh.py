#!/usr/bin/env python3
"""Runs the built programs on a real SQLite database, over real sockets."""
import hashlib
import io
import os
import random
import shutil
import socket
import sqlite3
import subprocess
import threading
import zlib
from pathlib import Path

PORT = int(os.environ["PORT"])
TOKEN = "0123456789abcdef"
SERVED = Path("files/test.db")


def make_databases():
    """Writes a database of about 50 MB as old.db, and serves it with 600 rows changed."""
    rng = random.Random(1)
    db = sqlite3.connect(SERVED)
    db.execute("create table items (id integer primary key, price integer, photo blob)")
    add = "insert into items (price, photo) values (1000, ?)"
    db.executemany(add, ((rng.randbytes(230),) for _ in range(200_000)))
    db.commit()
    shutil.copy(SERVED, "old.db")
    for _ in range(200):
        db.execute("update items set price = 2000 where id = ?", (rng.randrange(200_000),))
        db.execute("delete from items where id = ?", (rng.randrange(200_000),))
        db.execute(add, (rng.randbytes(230),))
    db.commit()
    db.close()


def start_fetch(folder, port=PORT, options=()):
    command = [f"{os.environ['BIN']}/fetch", f"--server=127.0.0.1:{port}", f"--into={folder}"]
    return subprocess.Popen(command + [*options, SERVED.name], env={"TOKEN": TOKEN})


def home_with_old_copy(folder):
    os.mkdir(folder)
    shutil.copy("old.db", f"{folder}/{SERVED.name}")
    return folder


def expect_refreshed(fetch, folder):
    assert fetch.wait(120) == 0
    assert Path(folder, SERVED.name).read_bytes() == SERVED.read_bytes()


class Relay:
    """Counts the traffic, and cuts each connection after it has carried `limit` bytes one way."""

    def __init__(self, limit):
        self.listener = socket.create_server(("127.0.0.1", 0))
        self.port = self.listener.getsockname()[1]
        self.limit, self.connections, self.traffic = limit, 0, {"up": 0, "down": 0}
        threading.Thread(target=self.accept, daemon=True).start()

    def accept(self):
        while True:
            caller, _ = self.listener.accept()
            server = socket.create_connection(("127.0.0.1", PORT))
            self.connections += 1
            for ends in (caller, server, "up"), (server, caller, "down"):
                threading.Thread(target=self.carry, args=ends, daemon=True).start()

    def carry(self, source, target, direction):
        left = self.limit
        try:
            while left and (data := source.recv(min(left, 65536))):
                self.traffic[direction] += len(data)
                left -= len(data)
                target.sendall(data)
            target.shutdown(socket.SHUT_WR)
        except OSError:
            pass  # The other end has already gone.


def test_little_crosses_the_network():
    relay = Relay(limit=1 << 40)
    folder = home_with_old_copy("thrifty")
    os.chmod(f"{folder}/{SERVED.name}", 0o640)
    expect_refreshed(start_fetch(folder, relay.port), folder)
    print(relay.traffic, "for", SERVED.stat().st_size)
    assert sum(relay.traffic.values()) < SERVED.stat().st_size / 100
    assert Path(folder, SERVED.name).stat().st_mode & 0o777 == 0o640


def test_no_byte_is_downloaded_twice():
    relay = Relay(limit=12_345_678)
    expect_refreshed(start_fetch("flaky", relay.port, ["--plain"]), "flaky")
    assert relay.connections >= 4
    assert relay.traffic["down"] < SERVED.stat().st_size + 200 * relay.connections


def test_members_fetch_at_once():
    folders = [home_with_old_copy(f"member{number}") for number in range(8)]
    for fetch, folder in [(start_fetch(folder), folder) for folder in folders]:
        expect_refreshed(fetch, folder)


def checksums(block, seed, strong_size):
    total = 0
    for byte in block:
        total = (total + byte) * seed % 2**64
    strong = hashlib.sha256(seed.to_bytes(8, "big") + block).digest()
    return total.to_bytes(8, "big")[:5] + strong[:strong_size]


class Packets(io.RawIOBase):
    """What a compressed connection brings, once it's unpacked."""

    def __init__(self, wire):
        self.wire, self.contents = wire, b""

    def readable(self):
        return True

    def readinto(self, buffer):
        while not self.contents:
            line = self.wire.readline()
            if line.startswith(b"packet "):
                body = self.wire.read(int(line.split()[1]))
                self.contents = zlib.decompress(body[:-4], wbits=-15)
                assert zlib.crc32(self.contents).to_bytes(4, "big") == body[-4:]
                assert 0 < len(self.contents) <= 64_512 and len(body) <= len(self.contents) + 9
            elif line != b"\n":
                assert line.startswith(b"error ")
                self.contents = line
        size = min(len(buffer), len(self.contents))
        buffer[:size], self.contents = self.contents[:size], self.contents[size:]
        return size


def python_fetch(name, described, old, compress=False):
    """A caller written from PROTOCOL.md. It sends checksums of `described`, but copies from `old`.

    Returns the server's last line, the file, and the bytes that each script saved.
    """
    stream = socket.create_connection(("127.0.0.1", PORT), 30).makefile("rwb")
    option = "compress deflate\n" if compress else ""
    stream.write(f"hello {TOKEN}\n{option}fetch {len(old)} - {name}\n".encode())
    down = io.BufferedReader(Packets(stream)) if compress else stream
    built, savings = b"", []
    while True:
        stream.flush()
        match down.readline().decode().split():
            case ["checksums", *numbers]:
                seed, strong_size, block_size, _ = map(int, numbers)
            case ["run", offset, count]:
                for at in range(int(offset), int(offset) + int(count) * block_size, block_size):
                    stream.write(checksums(described[at : at + block_size], seed, strong_size))
            case ["script", size, instruction_count, saved, _, _]:
                built = b""
                savings.append(int(saved))
                stream.write(b"from 0\n")
            case ["copy" | "insert", number, length, *origin]:
                built += old[int(origin[0]) :][: int(length)] if origin else down.read(int(length))
                if number == instruction_count:
                    assert len(built) == int(size)
                    stream.write(f"check {hashlib.sha256(built).hexdigest()}\n".encode())
            case ["retry"]:
                pass
            case last:
                return " ".join(last), built, savings


def test_the_protocol_is_as_documented():
    old = random.Random(2).randbytes(128_000)
    new = old[64_000:] + b"fresh" + old[:64_000]
    Path("files/small").write_bytes(new)
    for compress in False, True:
        assert python_fetch("small", old, old, compress) == ("done", new, [128_000])
        assert python_fetch("small", old, old[::-1], compress) == ("done", new, [128_000, 128_000, 0])
    assert python_fetch(SERVED.name, b"", b"", compress=True) == ("done", SERVED.read_bytes(), [0])
    assert python_fetch("missing", b"", b"", compress=True) == ("error not_found", b"", [])


def test_links_and_pipes_give_nothing_away():
    os.symlink("../old.db", "files/link")
    os.mkfifo("files/pipe")
    assert python_fetch("link", b"", b"") == ("error unreadable", b"", [])
    assert python_fetch("pipe", b"", b"") == ("error not_found", b"", [])


def main():
    os.mkdir("files")
    make_databases()
    command = [os.environ["PROGRAM"], f"--listen=127.0.0.1:{PORT}", "--root=files"]
    server = subprocess.Popen(command, env={"TOKENS": f"ann:{TOKEN}"}, stdout=subprocess.PIPE)
    try:
        assert server.stdout.readline().startswith(b"listening")
        test_little_crosses_the_network()
        test_no_byte_is_downloaded_twice()
        test_members_fetch_at_once()
        test_the_protocol_is_as_documented()
        test_links_and_pipes_give_nothing_away()
    finally:
        server.terminate()
    assert server.wait(10) == 0


main()
