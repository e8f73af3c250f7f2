#!/usr/bin/env python3
"""Checks that what crossed the line before a drop or a stop doesn't cross it again."""
import random

from harness import fetch, finish, marked, new_home, publish, run_tests, server

MIB = 1 << 20
A = random.Random(1).randbytes(16 * MIB)


def home_stopped_at(size, old_copy=None):
    publish(A)
    home = new_home(old_copy)
    fetch(home, drop_after=size, stop=True)
    return home


def test_a_new_version_is_built_from_the_draft():
    home = home_stopped_at(12 * MIB)
    publish(marked(A, [MIB]))
    run = finish(home)
    assert run.down < 4.5 * MIB
    assert int(run.stdout.split()[3].replace(",", "")) > 11.5 * MIB


def test_the_draft_is_searched_along_with_the_old_copy():
    home = home_stopped_at(6 * MIB, old_copy=A[8 * MIB :])
    publish(marked(A, [MIB]))
    assert finish(home).down < 2.5 * MIB


def test_a_short_draft_does_not_push_out_a_long_one():
    home = home_stopped_at(12 * MIB)
    second = random.Random(2).randbytes(2 * MIB) + A
    publish(second)
    fetch(home, drop_after=MIB, stop=True)
    publish(marked(second, [3 * MIB]))
    assert finish(home).down < 6.5 * MIB


def test_a_damaged_draft_is_mended():
    home = home_stopped_at(12 * MIB)
    draft = home / ".db.part"
    draft.write_bytes(marked(draft.read_bytes(), [MIB]))
    assert finish(home, failed_checks=1).down < 4.5 * MIB


def test_a_killed_last_step_costs_little():
    publish(A)
    home = new_home()
    (home / ".db.part").write_bytes(A)
    assert finish(home).down < 0.1 * MIB


def home_before_every_page_changed():
    publish(marked(A))
    return new_home(A)


def test_checksums_cross_a_line_that_keeps_dropping():
    assert finish(home_before_every_page_changed(), drop_after=200_000).up < 900_000


def home_stopped_in_the_rounds():
    home = home_before_every_page_changed()
    fetch(home, drop_after=400_000, stop=True)
    return home


def test_checksums_outlast_a_stop():
    assert finish(home_stopped_in_the_rounds()).up < 450_000


def test_rounds_begin_again_after_a_restart():
    home = home_stopped_in_the_rounds()
    server.kill()
    server.start()
    finish(home)


def test_rounds_begin_again_for_another_old_copy():
    home = home_stopped_in_the_rounds()
    with open(home / "db", "r+b") as old_copy:
        old_copy.write(bytes(4096))
    finish(home)


run_tests(globals())
