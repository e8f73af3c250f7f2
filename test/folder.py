#!/usr/bin/env python3
"""Does what a member might do to the folder that the built fetch is working in."""
import random
import signal
import subprocess
import time
from concurrent.futures import ThreadPoolExecutor

from harness import finish, new_home, publish, run_tests, start_fetch

OLD, NEW = (random.Random(seed).randbytes(2_000_000) for seed in (1, 2))


def folder_with(old_copy):
    copies = new_home() / "copies"
    copies.mkdir()
    (copies / "db").write_bytes(old_copy)
    return copies


def size_of(path):
    return path.stat().st_size if path.exists() else 0


def wait_until(condition):
    deadline = time.monotonic() + 30
    while not condition():
        assert time.monotonic() < deadline
        time.sleep(0.01)


def stop(run):
    run.send_signal(signal.SIGINT)
    run.communicate(timeout=30)


def move_during_a_refresh(command, into="copies", has_second_run=False):
    copies = folder_with(OLD)
    top = copies.parent
    (top / "link").symlink_to("copies")
    run = start_fetch(top / into, "--limit=400000", "db")
    wait_until(lambda: size_of(copies / ".db.part") > 500_000)
    subprocess.run(command, shell=True, cwd=top, check=True)
    if has_second_run:
        second_run = start_fetch(copies, "--limit=400000", "db")
        wait_until(lambda: size_of(copies / ".db.part") > 0)
        stop(second_run)

    stdout, stderr = run.communicate(timeout=30)
    assert (run.returncode, stderr) == (1, "fetch: the folder or the draft changed during the run\n")
    assert "db:" not in stdout
    assert {path.read_bytes() for path in top.glob("*/db")} == {OLD}
    finish(top / into)


def test_a_moved_folder_or_draft_leaves_every_old_copy():
    publish(NEW)
    trials = [
        ["mv copies copies.bak && cp -a copies.bak copies"],
        ["cp -a copies copies.bak && ln -sfn copies.bak link", "link"],
        ["cd copies && mv .db.part ../x && cp ../x .db.part"],
        ["mv copies copies.bak && mkdir copies && mv copies.bak/db copies/", "copies", True],
    ]
    with ThreadPoolExecutor() as pool:
        list(pool.map(lambda trial: move_during_a_refresh(*trial), trials))


run_tests(globals())
