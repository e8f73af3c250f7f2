#!/usr/bin/env python3
"""Checks what compression saves, and that fetch reports what the line carried."""
import random
import zlib

from harness import fetch, finish, marked, new_home, numbers, publish, report, run_tests

T = numbers(2_000_000)
R = random.Random(1).randbytes(16 << 20)
Z = b"".join(b"%08d" % page + bytes(4088) for page in range(4096))
T_LINE = "db: 14,888,896 bytes, 0 saved, 1 instruction"
PLAIN = ["--plain", "db"]


def refresh(old_copy, served, **options):
    """Fetches a file with no drop, and checks the report against the line's own counts."""
    publish(served)
    run = finish(new_home(old_copy), **options)
    sent, received, _ = report(run)
    assert abs(sent - run.up) < 100 and abs(received - run.down) < 100
    assert len(run.stdout.splitlines()) == 2 and run.stderr == ""
    return run


def test_text_is_compressed_unless_fetch_has_plain():
    run = refresh(None, T)
    assert run.stdout.splitlines()[0] == T_LINE and run.stdout.endswith("in 1 connection\n")
    assert run.down < 5_000_000

    run = refresh(None, T, arguments=PLAIN)
    assert run.stdout.splitlines()[0] == T_LINE and 14_888_896 <= run.down <= 14_890_000


def test_noise_hardly_grows_and_its_instructions_shrink():
    assert refresh(None, R).down < 16_795_000
    run = refresh(R, marked(R))
    assert run.up < 700_000 and run.down < 420_000


def test_finer_checksums_are_left_out_if_they_cannot_pay():
    run = refresh(Z, marked(Z))
    assert run.up + run.down < 200_000


def test_finer_checksums_are_asked_for_if_they_pay():
    run = refresh(T, marked(T))
    assert run.up + run.down < 1_000_000


def test_a_drop_costs_at_most_a_packet():
    for served, drop_after in (T, 300_000), (R[:3_000_000], 970_000):
        unbroken = refresh(None, served)
        run = finish(new_home(), drop_after)
        sent, received, connections = report(run)
        assert connections > 3 and run.down < unbroken.down + 66_000 * (connections - 1)
        assert abs(sent - run.up) < 100 * connections and received <= run.down


def test_a_line_that_lasts_2000_bytes_gets_there():
    publish(numbers(10_000))
    finish(new_home(), drop_after=2000)


def test_plain_may_change_between_runs():
    publish(T)
    home = new_home()
    fetch(home, drop_after=12_000_000, stop=True, arguments=PLAIN)
    assert finish(home).down < 1_100_000

    publish(marked(T))
    home = new_home(T)
    fetch(home, drop_after=150_000, stop=True)
    finish(home, arguments=PLAIN)


def test_a_damaged_byte_costs_a_connection():
    def damage(data, direction, offset):
        at = 99_999 - offset
        if direction == "down" and 0 <= at < len(data):
            return data[:at] + bytes([data[at] ^ 1]) + data[at + 1 :]
        return data

    publish(T)
    run = finish(new_home(), alter=damage)
    assert report(run)[2] == 2 and run.down < 5_200_000


def test_a_packet_that_unpacks_to_60_mb_costs_a_connection():
    zeros = bytes(60 << 20)
    body = zlib.compress(zeros, wbits=-15) + zlib.crc32(zeros).to_bytes(4, "big")
    assert len(body) < 64_000

    def add_bomb(data, direction, offset):
        is_first = direction == "down" and offset == 0
        return b"packet %d\n%s%s" % (len(body), body, data) if is_first else data

    publish(T)
    assert report(finish(new_home(), alter=add_bomb))[2] == 2


def test_a_server_from_before_compression_still_works():
    # Such a server refuses the line as this one does any other that it doesn't know.
    def garble(data, direction, offset):
        return data.replace(b"compress deflate", b"xxxxxxxx xxxxxxx")

    run = refresh(None, T, alter=garble)
    assert run.stdout.splitlines()[0] == T_LINE and report(run)[2] == 2


def test_a_failed_run_prints_just_the_report():
    run = fetch(new_home(), arguments=["missing"])
    assert run.exit_code == 1 and len(run.stdout.splitlines()) == 1
    assert report(run) == [run.up, run.down, 1]


run_tests(globals())
