# Helpers for the Python scripts, which run the built program, $PROGRAM, on a real disk. Each test
# has a folder of its own, and its site is the folder "site" in that.
import multiprocessing
import os
import shutil
import subprocess
import tempfile
from pathlib import Path

SITE = Path("site")


def oldpaths(*arguments):
    """The command line that runs the program, from any folder."""
    return [os.path.abspath("oldpaths"), *arguments]


def run(command, folder=None, **options):
    return subprocess.run(command, cwd=folder, capture_output=True, text=True, **options)


def expect_success(result):
    assert result.returncode == 0, f"{result.args} gave {result.returncode}: {result.stderr}"
    return result


def succeed(*arguments):
    return expect_success(run(oldpaths(*arguments)))


def save(path, text):
    Path(path).parent.mkdir(parents=True, exist_ok=True)
    Path(path).write_text(text)


def start_site(*datasets):
    """A new site in place of any earlier one. Each dataset holds its own first path."""
    shutil.rmtree(SITE, ignore_errors=True)
    for dataset in datasets:
        save(SITE / "public" / dataset, dataset)
    succeed("init", SITE)
    succeed("publish", SITE)


def plan(text):
    """Saves a plan, and returns the arguments that apply it."""
    save("plan", text + "\n")
    return "apply", "site", "plan"


def report_skip(reason):
    Path(os.environ["SKIP_FILE"]).write_text(reason)


def run_in_new_folder(test):
    os.umask(0o022)
    with tempfile.TemporaryDirectory() as folder:
        # A test may run the program as another user, who can't reach $PROGRAM.
        os.chmod(folder, 0o755)
        shutil.copy(os.environ["PROGRAM"], f"{folder}/oldpaths")
        os.chdir(folder)
        test()


def run_tests(script_globals):
    """Runs each function whose name begins with test_, several at a time."""
    tests = [test for name, test in script_globals.items() if name.startswith("test_")]
    with multiprocessing.get_context("fork").Pool() as pool:
        pool.map(run_in_new_folder, tests, chunksize=1)
