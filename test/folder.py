#!/usr/bin/env python3
"""Does what a member might do to the folder that the built fetch is working in."""
import errno
import os
import random
import signal
import struct
import subprocess
import time
from concurrent.futures import ThreadPoolExecutor

from harness import fetch, finish, new_home, publish, run_tests, start_fetch

OLD, NEW = (random.Random(seed).randbytes(2_000_000) for seed in (1, 2))
HALF_NEW = NEW[:1_000_000] + OLD[:1_000_000]


def folder_with(old_copy):
    copies = new_home() / "copies"
    copies.mkdir()
    (copies / "db").write_bytes(old_copy)
    return copies


def size_of(path):
    return path.stat().st_size if path.exists() else 0


def wait_until(condition):
    deadline = time.monotonic() + 30
    while not condition():
        assert time.monotonic() < deadline
        time.sleep(0.01)


def stop(run):
    run.send_signal(signal.SIGINT)
    run.communicate(timeout=30)


def move_during_a_refresh(command, into="copies", has_second_run=False):
    copies = folder_with(OLD)
    top = copies.parent
    (top / "link").symlink_to("copies")
    run = start_fetch(top / into, "--limit=400000", "db")
    wait_until(lambda: size_of(copies / ".db.part") > 500_000)
    subprocess.run(command, shell=True, cwd=top, check=True)
    if has_second_run:
        second_run = start_fetch(copies, "--limit=400000", "db")
        wait_until(lambda: size_of(copies / ".db.part") > 0)
        stop(second_run)

    stdout, stderr = run.communicate(timeout=30)
    assert (run.returncode, stderr) == (1, "fetch: the folder or the draft changed during the run\n")
    assert "db:" not in stdout
    assert {path.read_bytes() for path in top.glob("*/db")} == {OLD}
    finish(top / into)


def test_a_moved_folder_or_draft_leaves_every_old_copy():
    publish(NEW)
    trials = [
        ["mv copies copies.bak && cp -a copies.bak copies"],
        ["cp -a copies copies.bak && ln -sfn copies.bak link", "link"],
        ["cd copies && mv .db.part ../x && cp ../x .db.part"],
        ["mv copies copies.bak && mkdir copies && mv copies.bak/db copies/", "copies", True],
    ]
    with ThreadPoolExecutor() as pool:
        list(pool.map(lambda trial: move_during_a_refresh(*trial), trials))


def mode_of(path):
    return path.stat().st_mode & 0o777


def build_until(copies, condition):
    run = start_fetch(copies, "--limit=200000", "db")
    wait_until(condition)
    stop(run)


def test_a_failed_run_leaves_no_open_draft_for_a_private_copy():
    for had_old_copy in True, False:
        copies = folder_with(HALF_NEW) if had_old_copy else new_home()
        publish(NEW)
        os.remove("files/db")
        assert fetch(copies).exit_code == 1

        (copies / "db").write_bytes(HALF_NEW)
        (copies / "db").chmod(0o600)
        publish(NEW)
        build_until(copies, lambda: size_of(copies / ".db.part") > 0)
        assert mode_of(copies / ".db.part") == 0o600


def test_a_draft_and_a_spare_become_private_and_keep_their_bytes():
    copies = folder_with(HALF_NEW)
    (copies / "db").chmod(0o644)
    draft, spare = copies / ".db.part", copies / ".db.spare"
    publish(NEW)
    build_until(copies, lambda: size_of(draft) > 1_100_000)
    publish(OLD[1_000_000:] + NEW)
    build_until(copies, lambda: spare.exists() and size_of(draft) > 0)

    built, set_aside = draft.read_bytes(), spare.read_bytes()
    (copies / "db").chmod(0o600)
    build_until(copies, lambda: size_of(draft) > len(built))
    assert mode_of(draft) == mode_of(spare) == 0o600
    assert draft.read_bytes().startswith(built) and spare.read_bytes() == set_aside
    finish(copies)
    assert mode_of(copies / "db") == 0o600


def test_a_user_whom_an_access_list_shuts_out_cannot_read_the_draft():
    copies = folder_with(HALF_NEW)
    (copies / "db").chmod(0o644)
    draft = copies / ".db.part"
    publish(NEW)
    build_until(copies, lambda: size_of(draft) > 0)

    # This is `setfacl -m u:1234:-`, which leaves the mode as it is.
    entries = [(1, 6, -1), (2, 0, 1234), (4, 4, -1), (16, 4, -1), (32, 4, -1)]
    acl = struct.pack("<i", 2) + b"".join(struct.pack("<hhi", *entry) for entry in entries)
    try:
        os.setxattr(copies / "db", "system.posix_acl_access", acl)
    except OSError as error:
        assert error.errno == errno.ENOTSUP
        return print("not run, since this disk has no access lists")

    built = size_of(draft)
    build_until(copies, lambda: size_of(draft) > built)
    assert mode_of(draft) == 0o600
    finish(copies)
    assert os.getxattr(copies / "db", "system.posix_acl_access") == acl


def test_a_group_can_share_a_folder():
    """The tests have one user, so this looks at what the lock's permissions would let another do."""
    publish(NEW)
    for is_together in False, True:
        copies = new_home()
        copies.chmod(0o2775)
        runs = []
        for _ in range(2):
            runs.append(start_fetch(copies, "db", umask=0o002))
            assert is_together or runs[-1].wait(30) == 0

        assert sorted(run.communicate(timeout=30)[0].splitlines()[0] for run in runs) == [
            "db: 2,000,000 bytes, 0 saved, 1 instruction",
            "db: 2,000,000 bytes, 2,000,000 saved, 1 instruction",
        ]
        assert [run.returncode for run in runs] == [0, 0] and (copies / "db").read_bytes() == NEW
        assert sorted(os.listdir(copies)) == [".db.lock", "db"]
        assert mode_of(copies / ".db.lock") == 0o660 and mode_of(copies / "db") == 0o664


run_tests(globals())
