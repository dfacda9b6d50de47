#!/usr/bin/env python3
# Runs each command of the built program, $PROGRAM, with output that nobody reads for a while.
import fcntl
import os
import subprocess
import time
from pathlib import Path

from harness import oldpaths, run_tests, save, start_site


def start(files):
    """Long names make each command's output larger than any buffer."""
    start_site(*[f"a/{number:0200}" for number in range(400)])
    for number in range(400 if files else 0):
        save(f"site/{files}/{number:0200}", "second")


def full_pipe():
    """Its two ends, and how many bytes are in it. Even one line has to wait for the reader."""
    reader, writer = os.pipe()

    # The runtime enlarges a smaller one, and then has no need to wait.
    size = fcntl.fcntl(writer, fcntl.F_SETPIPE_SZ, 1 << 20)
    return reader, writer, os.write(writer, bytes(size))


def is_waiting_without_the_lock(run):
    if Path(f"/proc/{run.pid}/stat").read_text().rpartition(") ")[2][0] != "S":
        return False
    site = os.open("site", os.O_RDONLY)
    try:
        fcntl.flock(site, fcntl.LOCK_EX | fcntl.LOCK_NB)
        return True
    except BlockingIOError:
        return False
    finally:
        os.close(site)


def check(command, files=None):
    """`files` is a folder of the site that's filled first."""
    arguments = oldpaths(*command.split())
    start(files)
    prompt = subprocess.run(arguments, stdout=subprocess.PIPE, stderr=subprocess.STDOUT)

    start(files)
    reader, writer, filler = full_pipe()
    run = subprocess.Popen(arguments, stdout=writer, stderr=writer)
    os.close(writer)
    deadline, times_seen = time.monotonic() + 20, 0
    while times_seen < 3 and time.monotonic() < deadline:
        time.sleep(0.05)
        times_seen = times_seen + 1 if is_waiting_without_the_lock(run) else 0

    with open(reader, "rb") as pipe:
        output = pipe.read()[filler:]
    assert (run.wait(), output) == (prompt.returncode, prompt.stdout), f"{command} printed less"
    assert times_seen == 3, f"{command} kept the site locked while it waited for its reader"


def test_no_command_keeps_the_site_locked_while_it_waits_for_its_reader():
    save("plan", "withdraw a why\n")
    check("init site")
    check("publish site", "public/b")
    check("revise site a", "public/a")
    check("apply site plan")
    check("apply site plan --dry-run")
    check("apply site plan", "oldpaths/withdrawn/a")
    check("repair site", "oldpaths/exchange/links/drafts")
    check("audit site", "public/a")
    check("audit site", "public/drafts")
    check("list site")
    check(f"where site a/{0:0200}")


run_tests(globals())
