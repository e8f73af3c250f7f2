#!/usr/bin/env python3
"""Restarts the built server while it waits for a receipt, partway through a message."""
import random
import time

from harness import finish, marked, new_home, publish, report, run_tests, server


def restart_at(size):
    """Returns a line that pauses once `size` bytes have come down, until the server is back."""
    def alter(data, direction, offset):
        if direction == "down" and offset <= size < offset + len(data):
            time.sleep(1.5)
            server.stop()
            server.start()
        return data

    return alter


def test_a_restart_during_an_insert_is_a_lost_connection():
    publish(random.Random(1).randbytes(1_000_000))
    run = finish(new_home(), arguments=["--plain", "--limit=200000", "db"], alter=restart_at(300_000))
    assert run.stdout.startswith("db: 1,000,000 bytes, 0 saved, 1 instruction\n")
    assert report(run)[2] == 2


def test_a_restart_during_a_question_is_a_lost_connection():
    # The second question has 96 runs, which is more than the server may send ahead.
    old_copy = random.Random(2).randbytes(96 * 2048)
    publish(marked(old_copy, range(500, len(old_copy), 2048)))
    run = finish(new_home(old_copy), arguments=["--plain", "--limit=1500", "db"], alter=restart_at(200))
    assert run.stdout.startswith("db: 196,608 bytes, 190,464 saved, 193 instructions\n")
    assert report(run)[2] == 2


run_tests(globals())
