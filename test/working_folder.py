#!/usr/bin/env python3
# Runs the built program, $PROGRAM, from inside the site that it changes. The simulated machine has
# only one working folder, so this needs a real disk. It starts in an empty folder.
import os
import shutil
import subprocess
from pathlib import Path

PROGRAM, SITE, PLAN = os.environ["PROGRAM"], Path("site").absolute(), Path("plan").absolute()


def run(*arguments, folder="."):
    return subprocess.run([PROGRAM, *arguments], cwd=folder, capture_output=True, text=True)


def start(*datasets):
    """A site whose datasets each hold their own first path."""
    shutil.rmtree(SITE, ignore_errors=True)
    for dataset in datasets:
        file = SITE / "public" / dataset
        file.parent.mkdir(parents=True, exist_ok=True)
        file.write_text(dataset)
    assert run("init", SITE).returncode == run("publish", SITE).returncode == 0


def state():
    def held(path):
        return os.readlink(path) if path.is_symlink() else path.is_file() and path.read_bytes()

    return {path: held(path) for path in SITE.rglob("*")}


def is_refusal(result):
    return result.returncode == 1 and result.stderr.endswith("Run it from another folder\n")


def test_a_plan_is_refused_inside_a_folder_that_it_moves():
    start("health/flu.csv", "health/herds.csv")
    PLAN.write_text("move health welfare\nwithdraw welfare/flu.csv names\n")
    before = state()
    for options in [["--dry-run"], []]:
        result = run("apply", "../..", "../../../plan", *options, folder=SITE / "public/health")
        assert is_refusal(result) and state() == before, result

    assert run("apply", "..", "../../plan", folder=SITE / "public").returncode == 0
    assert (SITE / "public/health/flu.csv").read_text().endswith("Reason: names\n")


for test in [test for name, test in globals().items() if name.startswith("test_")]:
    test()
