#!/usr/bin/env python3
"""Checks what the built programs say when they can't begin, or a file is too large."""
import os
import random
import socket

from harness import PORT, fetch, new_home, publish, report, run_tests, start_server

TOO_LARGE = (64 << 30) + 1


def expect_no_server(**options):
    """Returns what it says on standard error."""
    process = start_server(**options)
    try:
        stdout, stderr = process.communicate(timeout=30)
    finally:
        process.kill()
    assert process.returncode == 1 and "listening" not in stdout
    return stderr


def test_the_server_needs_its_folder():
    assert "nowhere" in expect_no_server(port=PORT + 1, root="nowhere")


def test_the_server_needs_its_port():
    with socket.create_server(("127.0.0.1", 0)) as other_program:
        expect_no_server(port=other_program.getsockname()[1])


def test_a_served_file_is_too_large():
    publish(b"")
    os.truncate("files/db", TOO_LARGE)
    home = new_home(b"old rows")
    run = fetch(home)
    assert (run.exit_code, run.stderr) == (1, "fetch: the server's file is too large to serve\n")
    assert len(run.stdout.splitlines()) == 1 and report(run) == [run.up, run.down, 1]
    assert (home / "db").read_bytes() == b"old rows"


def test_an_old_copy_is_too_large():
    publish(random.Random(1).randbytes(1000))
    home = new_home(b"old rows")
    os.truncate(home / "db", TOO_LARGE)
    run = fetch(home)
    assert (run.exit_code, run.stdout) == (1, "") and "too large" in run.stderr
    assert (home / "db").stat().st_size == TOO_LARGE


def test_an_old_copy_is_a_link_out_of_the_folder():
    publish(random.Random(1).randbytes(1000))
    top = new_home()
    (top / "elsewhere").write_bytes(b"old rows")
    (top / "copies").mkdir()
    (top / "copies/db").symlink_to("../elsewhere")
    run = fetch(top / "copies")
    assert (run.exit_code, run.stdout) == (1, "") and run.stderr.endswith("access is denied\n")
    assert os.readlink(top / "copies/db") == "../elsewhere"
    assert (top / "elsewhere").read_bytes() == b"old rows"


run_tests(globals())
