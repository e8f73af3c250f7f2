"""Runs the built programs over a line that drops, and counts the bytes that cross it."""
import os
import re
import select
import socket
import subprocess
import tempfile
import threading
from collections import namedtuple
from pathlib import Path

PORT = int(os.environ["PORT"])
TOKEN = "0123456789abcdef"

Run = namedtuple("Run", "exit_code stdout stderr up down connections")


def start_server(port=PORT, root="files", stderr=subprocess.PIPE):
    command = [os.environ["PROGRAM"], f"--listen=127.0.0.1:{port}", f"--root={root}"]
    pipes = {"stdout": subprocess.PIPE, "stderr": stderr, "text": True}
    return subprocess.Popen(command, env={"TOKENS": f"ann:{TOKEN}"}, **pipes)


class Server:
    def start(self):
        self.process = start_server(stderr=None)
        assert self.process.stdout.readline().startswith("listening")

    def stop(self):
        self.process.terminate()
        assert self.process.wait(10) == 0

    def kill(self):
        self.process.kill()
        self.process.wait()


server = Server()


def numbers(count):
    return b"".join(b"%d\n" % number for number in range(1, count + 1))


def marked(contents, offsets=None):
    """Changes the bytes at these offsets, or else one in each 4 KiB page."""
    result = bytearray(contents)
    for offset in range(2000, len(result), 4096) if offsets is None else offsets:
        result[offset] = ord("y" if result[offset] == ord("x") else "x")
    return bytes(result)


def report(run):
    """Returns the bytes sent, the bytes received and the connections."""
    pattern = r"sent ([\d,]+) bytes, received ([\d,]+), in (1 connection|\d+ connections)"
    counts = re.fullmatch(pattern, run.stdout.splitlines()[-1]).groups()
    return [int(count.split()[0].replace(",", "")) for count in counts]


def publish(contents):
    Path("files/.new").write_bytes(contents)
    os.rename("files/.new", "files/db")


def new_home(old_copy=None):
    home = Path(tempfile.mkdtemp(dir="."))
    if old_copy is not None:
        (home / "db").write_bytes(old_copy)
    return home


def carry(caller, left, traffic, alter):
    """Relays one connection. Returns true if it carried `left` bytes, counting both ways."""
    with caller, socket.create_connection(("127.0.0.1", PORT)) as far_end:
        routes = {caller: (far_end, "up"), far_end: (caller, "down")}
        while left:
            source = select.select(list(routes), [], [])[0][0]
            target, direction = routes[source]
            try:
                data = source.recv(min(left, 65536))
                target.sendall(alter(data, direction, traffic[direction]))
            except ConnectionError:
                return False
            if not data:
                return False
            traffic[direction] += len(data)
            left -= len(data)
        return True


def unaltered(data, direction, offset):
    return data


def start_fetch(home, *arguments, port=PORT, umask=0o022):
    command = [f"{os.environ['BIN']}/fetch", f"--server=127.0.0.1:{port}", f"--into={home}", *arguments]
    pipes = {"stdout": subprocess.PIPE, "stderr": subprocess.PIPE, "text": True}
    return subprocess.Popen(command, env={"TOKEN": TOKEN}, umask=umask, **pipes)


def fetch(home, drop_after=1 << 40, stop=False, arguments=("db",), alter=unaltered):
    """Runs fetch on a line that drops after so many bytes. With `stop`, a drop also kills it.

    The line passes on what `alter` makes of each piece, given how much went that way before.
    """
    traffic = {"up": 0, "down": 0, "connections": 0}
    with socket.create_server(("127.0.0.1", 0)) as line:
        process = start_fetch(home, *arguments, port=line.getsockname()[1])
        watchdog = threading.Timer(50, process.kill)
        watchdog.start()
        try:
            while process.poll() is None:
                if select.select([line], [], [], 0.05)[0]:
                    traffic["connections"] += 1
                    if carry(line.accept()[0], drop_after, traffic, alter) and stop:
                        process.stderr.readline()  # It has dealt with all that arrived.
                        process.kill()
        finally:
            watchdog.cancel()
            process.kill()
    return Run(process.wait(), *process.communicate(), **traffic)


def finish(home, drop_after=1 << 40, failed_checks=0, **options):
    run = fetch(home, drop_after, **options)
    print(run)
    assert run.exit_code == 0
    assert run.stderr.count("the final check failed") == failed_checks
    assert (home / "db").read_bytes() == Path("files/db").read_bytes()
    assert sorted(os.listdir(home)) == [".db.lock", "db"]
    return run


def run_tests(names):
    os.mkdir("files")
    server.start()
    try:
        for name, test in list(names.items()):
            if name.startswith("test_"):
                print(name, flush=True)
                test()
        server.stop()
    finally:
        server.kill()
