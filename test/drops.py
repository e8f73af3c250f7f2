#!/usr/bin/env python3
"""Runs the built programs over a line that drops, and counts the bytes that cross it."""
import os
import random
import select
import socket
import subprocess
import tempfile
import threading
from collections import namedtuple
from pathlib import Path

PORT = int(os.environ["PORT"])
TOKEN = "0123456789abcdef"
MIB = 1 << 20
A = random.Random(1).randbytes(16 * MIB)

Run = namedtuple("Run", "exit_code stdout stderr up down")


class Server:
    def start(self):
        command = [os.environ["PROGRAM"], f"--listen=127.0.0.1:{PORT}", "--root=files"]
        env = {"TOKENS": f"ann:{TOKEN}"}
        self.process = subprocess.Popen(command, env=env, stdout=subprocess.PIPE)
        assert self.process.stdout.readline().startswith(b"listening")

    def stop(self):
        self.process.kill()
        self.process.wait()


server = Server()


def publish(contents):
    Path("files/.new").write_bytes(contents)
    os.rename("files/.new", "files/db")


def changed(contents, *offsets):
    result = bytearray(contents)
    for offset in offsets:
        result[offset] ^= 1
    return bytes(result)


def new_home(old_copy=None):
    home = Path(tempfile.mkdtemp(dir="."))
    if old_copy is not None:
        (home / "db").write_bytes(old_copy)
    return home


def carry(caller, limit, traffic):
    """Relays one connection. Returns true if it carried `limit` bytes, counting both ways."""
    with caller, socket.create_connection(("127.0.0.1", PORT)) as far_end:
        routes = {caller: (far_end, "up"), far_end: (caller, "down")}
        while limit:
            source = select.select(list(routes), [], [])[0][0]
            target, direction = routes[source]
            try:
                data = source.recv(min(limit, 65536))
                target.sendall(data)
            except ConnectionError:
                return False
            if not data:
                return False
            traffic[direction] += len(data)
            limit -= len(data)
        return True


def fetch(home, drop_after=1 << 40, stop=False):
    """Runs fetch on a line that drops after so many bytes. With `stop`, a drop also kills it."""
    traffic = {"up": 0, "down": 0}
    with socket.create_server(("127.0.0.1", 0)) as line:
        address = f"127.0.0.1:{line.getsockname()[1]}"
        command = [f"{os.environ['BIN']}/fetch", f"--server={address}", f"--into={home}", "db"]
        pipes = {"stdout": subprocess.PIPE, "stderr": subprocess.PIPE, "text": True}
        process = subprocess.Popen(command, env={"TOKEN": TOKEN}, **pipes)
        watchdog = threading.Timer(50, process.kill)
        watchdog.start()
        try:
            while process.poll() is None:
                if select.select([line], [], [], 0.05)[0]:
                    if carry(line.accept()[0], drop_after, traffic) and stop:
                        process.stderr.readline()  # It has dealt with all that arrived.
                        process.kill()
        finally:
            watchdog.cancel()
            process.kill()
    return Run(process.wait(), *process.communicate(), **traffic)


def finish(home, drop_after=1 << 40, failed_checks=0):
    run = fetch(home, drop_after)
    print(run)
    assert run.exit_code == 0
    assert run.stderr.count("the final check failed") == failed_checks
    assert (home / "db").read_bytes() == Path("files/db").read_bytes()
    assert sorted(os.listdir(home)) == [".db.lock", "db"]
    return run


def home_stopped_at(size, old_copy=None):
    publish(A)
    home = new_home(old_copy)
    fetch(home, drop_after=size, stop=True)
    return home


def test_a_new_version_is_built_from_the_draft():
    home = home_stopped_at(12 * MIB)
    publish(changed(A, MIB))
    run = finish(home)
    assert run.down < 4.5 * MIB
    assert int(run.stdout.split()[3].replace(",", "")) > 11.5 * MIB


def test_the_draft_is_searched_along_with_the_old_copy():
    home = home_stopped_at(6 * MIB, old_copy=A[8 * MIB :])
    publish(changed(A, MIB))
    assert finish(home).down < 2.5 * MIB


def test_a_short_draft_does_not_push_out_a_long_one():
    home = home_stopped_at(12 * MIB)
    second = random.Random(2).randbytes(2 * MIB) + A
    publish(second)
    fetch(home, drop_after=MIB, stop=True)
    publish(changed(second, 3 * MIB))
    assert finish(home).down < 6.5 * MIB


def test_a_damaged_draft_is_mended():
    home = home_stopped_at(12 * MIB)
    draft = home / ".db.part"
    draft.write_bytes(changed(draft.read_bytes(), MIB))
    assert finish(home, failed_checks=1).down < 4.5 * MIB


def test_a_killed_last_step_costs_little():
    publish(A)
    home = new_home()
    (home / ".db.part").write_bytes(A)
    assert finish(home).down < 0.1 * MIB


def home_before_every_page_changed():
    publish(changed(A, *range(2000, len(A), 4096)))
    return new_home(A)


def test_checksums_cross_a_line_that_keeps_dropping():
    assert finish(home_before_every_page_changed(), drop_after=200_000).up < 900_000


def home_stopped_in_the_rounds():
    home = home_before_every_page_changed()
    fetch(home, drop_after=400_000, stop=True)
    return home


def test_checksums_outlast_a_stop():
    assert finish(home_stopped_in_the_rounds()).up < 450_000


def test_rounds_begin_again_after_a_restart():
    home = home_stopped_in_the_rounds()
    server.stop()
    server.start()
    finish(home)


def test_rounds_begin_again_for_another_old_copy():
    home = home_stopped_in_the_rounds()
    with open(home / "db", "r+b") as old_copy:
        old_copy.write(bytes(4096))
    finish(home)


def main():
    os.mkdir("files")
    server.start()
    try:
        for name, test in list(globals().items()):
            if name.startswith("test_"):
                print(name, flush=True)
                test()
    finally:
        server.stop()


main()
