#!/usr/bin/env python3
# Runs the built program, $PROGRAM, from inside the site that it changes. The simulated machine has
# only one working folder, so this needs a real disk. It starts in an empty folder, and needs strace
# to interrupt a change.
import itertools
import os
import shutil
import signal
import subprocess
from pathlib import Path

PROGRAM, SITE, PLAN = os.environ["PROGRAM"], Path("site").resolve(), Path("plan").resolve()


def run(*arguments, folder="."):
    return subprocess.run([PROGRAM, *arguments], cwd=folder, capture_output=True, text=True)


def start(*datasets):
    """A site whose datasets each hold their own first path."""
    shutil.rmtree(SITE, ignore_errors=True)
    for dataset in datasets:
        file = SITE / "public" / dataset
        file.parent.mkdir(parents=True, exist_ok=True)
        file.write_text(dataset)
    assert run("init", SITE).returncode == run("publish", SITE).returncode == 0


def state():
    def held(path):
        return os.readlink(path) if path.is_symlink() else path.is_file() and path.read_bytes()

    return {path: held(path) for path in SITE.rglob("*")}


def is_refusal(result):
    return result.returncode == 1 and result.stderr.endswith("Run it from another folder\n")


def test_a_plan_is_refused_inside_a_folder_that_it_moves():
    start("health/flu.csv", "health/herds.csv")
    PLAN.write_text("move health welfare\nwithdraw welfare/flu.csv names\n")
    before = state()
    for options in [["--dry-run"], []]:
        result = run("apply", "../..", "../../../plan", *options, folder=SITE / "public/health")
        assert is_refusal(result) and state() == before, result

    assert run("apply", "..", "../../plan", folder=SITE / "public").returncode == 0
    assert (SITE / "public/health/flu.csv").read_text().endswith("Reason: names\n")


def run_in_removed(folder, *arguments):
    """Runs in a folder that was two levels below `folder`, until both were removed."""
    (folder / "gone/too").mkdir(parents=True)
    script = 'cd gone/too && rm -r ../../gone && exec "$@"'
    command = ["sh", "-c", script, "sh", PROGRAM, *arguments]
    return subprocess.run(command, cwd=folder, capture_output=True, text=True)


def copy(source, destination):
    shutil.rmtree(destination, ignore_errors=True)
    subprocess.run(["cp", "-a", source, destination], check=True)


def check_from_every_folder(command, *arguments):
    """It does just what it does from outside, unless that takes the folder out of the tree."""
    copy(SITE, "saved")
    before = state()
    folders = [Path(folder) for folder, _, _ in os.walk(SITE)]
    opened = {folder: os.open(folder, os.O_RDONLY) for folder in folders}
    outside = run(command, SITE, *arguments)
    assert outside.returncode == 0, outside
    after = state()
    replaced = [
        folder
        for folder, handle in opened.items()
        if folder.is_relative_to(SITE / "public")
        and os.readlink(f"/proc/self/fd/{handle}") != str(folder)
    ]
    for handle in opened.values():
        os.close(handle)

    for folder, is_removed in itertools.product(folders, [False, True]):
        def run_there(*options):
            if is_removed:
                return run_in_removed(folder, command, SITE, *arguments, *options)
            return run(command, os.path.relpath(SITE, folder), *arguments, *options, folder=folder)

        copy("saved", SITE)
        preview = run_there("--dry-run") if command == "apply" else None
        result = run_there()
        if folder in replaced:
            assert is_refusal(result) and state() == before, (folder, is_removed, result)
        else:
            got = (result.returncode, result.stdout, result.stderr, state())
            assert got == (0, outside.stdout, outside.stderr, after), (folder, is_removed, result)
        if preview:
            assert (preview.returncode, preview.stderr) == (result.returncode, result.stderr)
    return replaced


def start_with_plan():
    """One folder moves whole, one scatters, one gives way to a file and one has no part in it."""
    start("whole/s/x", "parts/x", "parts/y", "stays/x")
    for empty in ["whole/empty", "file"]:
        (SITE / "public" / empty).mkdir()
    PLAN.write_text("move whole moved\nmove parts/x file\nwithdraw parts/y why\n")


def test_a_plan_is_whole_or_refused_from_any_folder():
    start_with_plan()
    assert len(check_from_every_folder("apply", PLAN)) == 4


def test_mending_a_link_is_whole_or_refused_from_any_folder():
    for command in [["repair"], ["publish"], ["revise", "b"]]:
        start("a/x")
        PLAN.write_text("move a b\n")
        assert run("apply", SITE, PLAN).returncode == 0
        (SITE / "public/a").unlink()
        (SITE / "public/a").mkdir()
        assert check_from_every_folder(*command) == [SITE / "public/a"]


def test_a_removed_folder_outside_the_site_stops_nothing():
    start_with_plan()
    script = 'mkdir gone && cd gone && rmdir ../gone && exec "$@"'
    command = ["sh", "-c", script, "sh", PROGRAM, "apply", SITE, PLAN]
    result = subprocess.run(command, capture_output=True, text=True)
    assert (result.returncode, result.stderr) == (0, ""), result


def test_an_interrupted_change_is_finished_or_refused_from_any_folder():
    if not shutil.which("strace"):
        Path(os.environ["SKIP_FILE"]).write_text("strace is needed, to kill a run at a chosen point")
        return

    for rename in itertools.count(1):
        start_with_plan()
        kill = ["strace", "-e", f"inject=renameat2:signal=KILL:when={rename}"]
        killed = subprocess.run([*kill, PROGRAM, "apply", SITE, PLAN], capture_output=True)
        if killed.returncode != -signal.SIGKILL:
            assert killed.returncode == 0 and rename > 5
            return
        if (SITE / "oldpaths/pending.json").exists():
            check_from_every_folder("repair")


for test in [test for name, test in globals().items() if name.startswith("test_")]:
    test()
