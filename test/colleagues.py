#!/usr/bin/env python3
# Two colleagues, A and B, share a site. The simulated disk doesn't enforce other users'
# permissions, so this runs the built program, $PROGRAM, on a real one. It has to be root, to give
# files away, and needs strace.
#
# Some machines don't let a test change user, so by default it doesn't. Each command runs without
# root's privileges, owning just its colleague's files, and the kernel makes the same checks as for
# that colleague. Set REAL_USERS=1 to run the commands as A and B themselves.
import ctypes
import os
import re
import shutil
import signal
import subprocess
import sys
import tempfile
from pathlib import Path

REAL_USERS = os.environ.get("REAL_USERS") == "1"
OFFICE, A, B = 61000, 61001, 61002
GROUP = 61000 if REAL_USERS else os.getgid()
PR_SET_SECUREBITS, SECBIT_NOROOT = 28, 1

# The system calls that change something on the disk.
CHANGES = "/^(mkdir|f?chmod|f?chown|f(set|remove)xattr|(sym|un)?link|rename|p?write)"


def skip(reason):
    Path(os.environ["SKIP_FILE"]).write_text(reason)
    sys.exit(0)


def give_up_privileges():
    if ctypes.CDLL(None).prctl(PR_SET_SECUREBITS, SECBIT_NOROOT, 0, 0, 0) != 0:
        raise OSError("can't give up root's privileges")


def hand_over(owner, heir):
    for path in Path("site").rglob("*"):
        if path.lstat().st_uid == owner:
            os.lchown(path, heir, -1)


def run(user, command, umask=0o022):
    options = dict(umask=umask, capture_output=True, text=True)
    if REAL_USERS:
        return subprocess.run(command, user=user, group=user, extra_groups=[GROUP], **options)

    hand_over(user, 0)
    result = subprocess.run(command, preexec_fn=give_up_privileges, **options)
    hand_over(0, user)
    return result


def succeed(user, *arguments, umask=0o022):
    result = run(user, ["./oldpaths", *arguments], umask)
    assert result.returncode == 0, f"{arguments} gave {result.returncode}: {result.stderr}"
    return result


def plan(text):
    """The arguments that apply it."""
    Path("plan").write_text(text + "\n")
    return "apply", "site", "plan"


def give(path, owner, mode):
    os.chown(path, owner, GROUP)
    os.chmod(path, mode)


def start(*datasets, mode=0o664):
    """A shared site with A's datasets, each of which holds its own first path."""
    shutil.rmtree("site", ignore_errors=True)
    for dataset in datasets:
        file = Path("site/public", dataset)
        file.parent.mkdir(parents=True, exist_ok=True)
        file.write_text(dataset)
        give(file, A, mode)

    for command in ["init", "publish"]:
        subprocess.run(["./oldpaths", command, "site"], check=True, stdout=subprocess.DEVNULL)
    for folder in Path("site").glob("**/"):
        give(folder, OFFICE, 0o2775)
    give("site/oldpaths/register.json", OFFICE, 0o664)


def visit(path):
    return Path("site/public", path).read_text()


def records():
    return sorted(os.listdir("site/oldpaths"))


def kills(set_up, plan_text, umask=0o022):
    """Yields once for each change that A's run makes, with a new site where it was killed there."""
    command = ["-e", f"trace={CHANGES}", "./oldpaths", *plan(plan_text)]
    set_up()
    whole = run(A, ["strace", *command], umask)
    assert whole.returncode == 0, whole.stderr
    calls = re.findall(r"^(\w+)\(", whole.stderr, re.MULTILINE)
    for at, call in enumerate(calls):
        set_up()
        plan(plan_text)
        kill = f"inject={call}:signal=KILL:when={calls[:at + 1].count(call)}"
        assert run(A, ["strace", "-e", kill, *command], umask).returncode == -signal.SIGKILL
        yield


def test_both_can_withdraw():
    start("h/a", "h/b")
    succeed(A, *plan("withdraw h/a names"))
    succeed(B, *plan("withdraw h/b names"))
    assert visit("h/b").endswith("Reason: names\n")
    assert Path("site/oldpaths/withdrawn/h/b").read_text() == "h/b"


def test_a_killed_move_can_be_finished():
    for left in ["oldpaths/staging/arrivals/g/1", "oldpaths/pending.json"]:
        next(_ for _ in kills(lambda: start("h/1"), "move h g") if Path("site", left).exists())
        succeed(B, "repair", "site")
        succeed(B, *plan("move h g"))
        assert visit("h/1") == visit("g/1") == "h/1" and records() == ["register.json"]


def test_a_failed_move_can_be_cleared_away():
    start("h/1", "locked/2")
    give("site/public/locked", OFFICE, 0o2755)
    give("site/public/h/1", B, 0o644)
    for failing in ["move locked g", "move h g"]:
        assert run(A, ["./oldpaths", *plan(failing)]).returncode == 3
        succeed(B, "repair", "site")
        assert records() == ["register.json"]


if os.geteuid() != 0:
    skip("only root can give files to other users")
if not shutil.which("strace"):
    skip("strace is needed, to kill a run at a chosen point")

os.umask(0o022)
with tempfile.TemporaryDirectory() as folder:
    os.chmod(folder, 0o755)
    shutil.copy(os.environ["PROGRAM"], f"{folder}/oldpaths")
    os.chdir(folder)
    for name, test in list(globals().items()):
        if name.startswith("test_"):
            test()
