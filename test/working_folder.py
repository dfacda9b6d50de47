#!/usr/bin/env python3
# Runs the built program, $PROGRAM, from inside the site that it changes. The simulated machine has
# only one working folder, so this needs a real disk. It needs strace to interrupt a change.
import itertools
import os
import shutil
import signal
from pathlib import Path

from harness import SITE, oldpaths, plan, report_skip, run, run_tests, save, start_site, succeed


def state():
    def held(path):
        return os.readlink(path) if path.is_symlink() else path.is_file() and path.read_bytes()

    return {path: held(path) for path in SITE.rglob("*")}


def is_refusal(result):
    return result.returncode == 1 and result.stderr.endswith("Run it from another folder\n")


def test_a_plan_is_refused_inside_a_folder_that_it_moves():
    start_site("health/flu.csv", "health/herds.csv")
    save("plan", "move health welfare\nwithdraw welfare/flu.csv names\n")
    before = state()
    for options in [["--dry-run"], []]:
        result = run(oldpaths("apply", "../..", "../../../plan", *options), SITE / "public/health")
        assert is_refusal(result) and state() == before, result

    assert run(oldpaths("apply", "..", "../../plan"), SITE / "public").returncode == 0
    assert (SITE / "public/health/flu.csv").read_text().endswith("Reason: names\n")


def run_in_removed(folder, *arguments):
    """Runs in a folder that was two levels below `folder`, until both were removed."""
    (folder / "gone/too").mkdir(parents=True)
    script = 'cd gone/too && rm -r ../../gone && exec "$@"'
    return run(["sh", "-c", script, "sh", *oldpaths(*arguments)], folder)


def copy(source, destination):
    shutil.rmtree(destination, ignore_errors=True)
    run(["cp", "-a", source, destination], check=True)


def check_from_every_folder(command, *arguments):
    """It does just what it does from outside, unless that takes the folder out of the tree."""
    site = SITE.resolve()
    copy(site, "saved")
    before = state()
    folders = [Path(folder) for folder, _, _ in os.walk(site)]
    opened = {folder: os.open(folder, os.O_RDONLY) for folder in folders}
    outside = succeed(command, site, *arguments)
    after = state()
    replaced = [
        folder
        for folder, handle in opened.items()
        if folder.is_relative_to(site / "public")
        and os.readlink(f"/proc/self/fd/{handle}") != str(folder)
    ]
    for handle in opened.values():
        os.close(handle)

    for folder, is_removed in itertools.product(folders, [False, True]):
        def run_there(*options):
            if is_removed:
                return run_in_removed(folder, command, site, *arguments, *options)
            from_there = os.path.relpath(site, folder)
            return run(oldpaths(command, from_there, *arguments, *options), folder)

        copy("saved", site)
        preview = run_there("--dry-run") if command == "apply" else None
        result = run_there()
        if folder in replaced:
            assert is_refusal(result) and state() == before, (folder, is_removed, result)
        else:
            got = (result.returncode, result.stdout, result.stderr, state())
            assert got == (0, outside.stdout, outside.stderr, after), (folder, is_removed, result)
        if preview:
            assert (preview.returncode, preview.stderr) == (result.returncode, result.stderr)
    return replaced


def start_with_plan():
    """One folder moves whole, one scatters, one gives way to a file and one has no part in it."""
    start_site("whole/s/x", "parts/x", "parts/y", "stays/x")
    for empty in ["whole/empty", "file"]:
        (SITE / "public" / empty).mkdir()
    save("plan", "move whole moved\nmove parts/x file\nwithdraw parts/y why\n")


def test_a_plan_is_whole_or_refused_from_any_folder():
    start_with_plan()
    assert len(check_from_every_folder("apply", os.path.abspath("plan"))) == 4


def test_mending_a_link_is_whole_or_refused_from_any_folder():
    for command in [["repair"], ["publish"], ["revise", "b"]]:
        start_site("a/x")
        succeed(*plan("move a b"))
        (SITE / "public/a").unlink()
        (SITE / "public/a").mkdir()
        assert check_from_every_folder(*command) == [SITE.resolve() / "public/a"]


def test_a_removed_folder_outside_the_site_stops_nothing():
    start_with_plan()
    script = 'mkdir gone && cd gone && rmdir ../gone && exec "$@"'
    command = oldpaths("apply", SITE.resolve(), os.path.abspath("plan"))
    result = run(["sh", "-c", script, "sh", *command])
    assert (result.returncode, result.stderr) == (0, ""), result


def test_an_interrupted_change_is_finished_or_refused_from_any_folder():
    if not shutil.which("strace"):
        report_skip("strace is needed, to kill a run at a chosen point")
        return

    for rename in itertools.count(1):
        start_with_plan()
        kill = ["strace", "-e", f"inject=renameat2:signal=KILL:when={rename}"]
        killed = run([*kill, *oldpaths("apply", SITE, "plan")])
        if killed.returncode != -signal.SIGKILL:
            assert killed.returncode == 0 and rename > 5
            return
        if (SITE / "oldpaths/pending.json").exists():
            check_from_every_folder("repair")


run_tests(globals())
