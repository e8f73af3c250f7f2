#!/usr/bin/env python3
"""Checks that the built programs keep to a limit, by timing each piece that crosses the line.

How long a run may take is only checked by slow/limit.py, which runs this on optimized builds.
"""
import os
import random
import time
from concurrent.futures import ThreadPoolExecutor

from harness import fetch, finish, marked, new_home, numbers, publish, report, run_tests

T = numbers(2_000_000)
R = random.Random(1).randbytes(1_000_000)
IS_OPTIMIZED = "OPTIMIZED" in os.environ


class Meter:
    """Times what crosses the line. Each direction pauses once, if it gets to `pause_at` bytes."""

    def __init__(self, pause_at=None):
        self.pause_at, self.crossed = pause_at, {"up": [], "down": []}

    def __call__(self, data, direction, offset):
        if self.pause_at and offset <= self.pause_at < offset + len(data):
            time.sleep(3)
        self.crossed[direction].append((time.monotonic(), len(data)))
        return data

    def expect_within(self, limit):
        for pieces in self.crossed.values():
            excess = previous = 0  # over the limit, in the worst stretch that ends here
            for now, size in pieces:
                excess = max(excess - limit * (now - previous), 0) + size
                previous = now
                assert excess <= limit


def timed(old_copy, limit, least, most, *options):
    """Fetches the served file in one connection, which has to take from `least` to `most` s."""
    home, meter, start = new_home(old_copy), Meter(), time.monotonic()
    arguments = [*options, "db", *(["--limit", str(limit)] if limit else [])]
    run = finish(home, arguments=arguments, alter=meter)
    seconds = time.monotonic() - start
    print(f"{seconds:.2f} s")
    assert seconds >= least and (seconds <= most or not IS_OPTIMIZED)
    sent, received, connections = report(run)
    assert abs(sent - run.up) < 100 and abs(received - run.down) < 100
    assert connections == 1 and run.stderr == ""
    if limit:
        meter.expect_within(limit)
    return run


def is_about(count, expected):
    return abs(count - expected) < expected / 100


def test_a_download_is_slowed_and_another_member_is_not():
    publish(R)
    with ThreadPoolExecutor() as pool:
        limited = pool.submit(timed, None, 200_000, 4, 7)
        time.sleep(1)
        timed(None, None, 0, 2)
    assert limited.result().stdout.startswith("db: 1,000,000 bytes, 0 saved, 1 instruction\n")


def test_the_limit_counts_bytes_on_the_wire():
    publish(T)
    assert is_about(timed(None, 500_000, 3.2, 6).down, 2_121_500)
    timed(None, 3_000_000, 3.9, 7, "--plain")


def test_checksums_are_slowed():
    publish(marked(T))
    run = timed(T, 150_000, 3, 7)
    assert is_about(run.up, 614_600) and is_about(run.down, 109_700)
    assert run.stdout.startswith("db: 14,888,896 bytes, 14,656,256 saved, 7,271 instructions\n")


def test_copying_is_not_slowed():
    publish(T)
    assert is_about(timed(T, 20_000, 1.3, 4).up, 47_500)


def test_the_lowest_limit_and_the_highest():
    publish(R[:5000])
    timed(None, 1000, 4.2, 8)
    publish(R)
    timed(None, 1_000_000_000, 0, 2)


def test_a_bad_limit_makes_no_connection():
    for limit in "999", "0", "1000000001", "1500.5", "fast":
        home = new_home(b"old rows")
        run = fetch(home, arguments=["--limit", limit, "db"])
        assert (run.exit_code, run.stdout, run.up) == (2, "", 0)
        assert (home / "db").read_bytes() == b"old rows"


def test_a_pause_is_not_saved_up():
    # Both directions carry more than three seconds' worth after their pause.
    old_copy = R[: 1 << 19]
    publish(marked(old_copy) + R[-10_000:])
    meter = Meter(pause_at=2000)
    finish(new_home(old_copy), arguments=["--limit=5000", "db"], alter=meter)
    meter.expect_within(5000)


def test_drops_bring_no_burst_and_cost_nothing_with_plain():
    publish(R)
    meter = Meter()
    run = finish(new_home(), 300_000, arguments=["--limit=2000000", "--plain", "db"], alter=meter)
    meter.expect_within(2_000_000)
    _, received, connections = report(run)
    assert connections >= 4 and received < len(R) + 200 * connections


run_tests(globals())
