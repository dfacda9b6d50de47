#!/usr/bin/env python3
# Two colleagues, A and B, share a site. The simulated disk doesn't enforce other users'
# permissions, so this runs the built program, $PROGRAM, on a real one. It has to be root, to give
# files away, and needs strace.
#
# Some machines don't let a test change user, so by default it doesn't. Each command runs without
# root's privileges, owning just its colleague's files, and the kernel makes the same checks as for
# that colleague. Set REAL_USERS=1 to run the commands as A and B themselves.
import ctypes
import itertools
import os
import re
import shutil
import signal
from pathlib import Path

from harness import expect_success, oldpaths, plan, report_skip, run, run_tests, start_site, succeed

REAL_USERS = os.environ.get("REAL_USERS") == "1"
OFFICE, A, B = 61000, 61001, 61002
GROUP = 61000 if REAL_USERS else os.getgid()
PR_SET_SECUREBITS, SECBIT_NOROOT = 28, 1
HARD_LINKS_ARE_PROTECTED = Path("/proc/sys/fs/protected_hardlinks").read_text() == "1\n"

# The system calls that change something on the disk.
CHANGES = "/^(mkdir|f?chmod|f?chown|f(set|remove)xattr|(sym|un)?link|rename|p?write)"


def give_up_privileges():
    if ctypes.CDLL(None).prctl(PR_SET_SECUREBITS, SECBIT_NOROOT, 0, 0, 0) != 0:
        raise OSError("can't give up root's privileges")


def hand_over(owner, heir):
    for path in [Path("site"), *Path("site").rglob("*")]:
        if path.lstat().st_uid == owner:
            os.lchown(path, heir, -1)


def run_as(user, command, umask=0o022, folder=None):
    if REAL_USERS:
        return run(command, folder, umask=umask, user=user, group=user, extra_groups=[GROUP])

    hand_over(user, 0)
    result = run(command, folder, umask=umask, preexec_fn=give_up_privileges)
    hand_over(0, user)
    return result


def succeed_as(user, *arguments, umask=0o022):
    return expect_success(run_as(user, oldpaths(*arguments), umask))


def give(path, owner, mode):
    os.chown(path, owner, GROUP)
    os.chmod(path, mode)


def start(*datasets, mode=0o664):
    """A shared site with A's datasets, each of which holds its own first path."""
    start_site(*datasets)
    for dataset in datasets:
        give(f"site/public/{dataset}", A, mode)
    for folder in Path("site").glob("**/"):
        give(folder, OFFICE, 0o2775)
    give("site/oldpaths/register.json", OFFICE, 0o664)


def visit(path):
    return Path("site/public", path).read_text()


def records():
    return sorted(os.listdir("site/oldpaths"))


def complaint_about(location):
    advice = "you must own this dataset, or be able to read and write it"
    return f"oldpaths: {location} ({advice}): access is denied\n"


def kills(set_up, plan_text, umask=0o022):
    """Yields once for each change that A's run makes, with a new site where it was killed there."""

    def trace(*options):
        set_up()
        command = ["strace", "-e", f"trace={CHANGES}", *options, *oldpaths(*plan(plan_text))]
        return run_as(A, command, umask)

    whole = trace()
    assert whole.returncode == 0 and "pending.json" in whole.stderr, whole.stderr
    calls = re.findall(r"^(\w+)\(", whole.stderr, re.MULTILINE)
    for at, call in enumerate(calls):
        killed = trace("-e", f"inject={call}:signal=KILL:when={calls[:at + 1].count(call)}")
        assert killed.returncode == -signal.SIGKILL
        yield


def test_both_can_withdraw():
    start("h/a", "h/b")
    succeed_as(A, *plan("withdraw h/a names"))
    succeed_as(B, *plan("withdraw h/b names"))
    assert visit("h/b").endswith("Reason: names\n")
    assert Path("site/oldpaths/withdrawn/h/b").read_text() == "h/b"


def test_a_killed_move_can_be_finished():
    for left in ["oldpaths/staging/arrivals/g/1", "oldpaths/pending.json"]:
        next(_ for _ in kills(lambda: start("h/1"), "move h g") if Path("site", left).exists())
        succeed_as(B, "repair", "site")
        succeed_as(B, *plan("move h g"))
        assert visit("h/1") == visit("g/1") == "h/1" and records() == ["register.json"]


def test_a_failed_move_can_be_cleared_away():
    start("h/1", "locked/2")
    give("site/public/locked", OFFICE, 0o2755)
    give("site/public/h/1", B, 0o644)
    for failing in ["move locked g"] + ["move h g"] * HARD_LINKS_ARE_PROTECTED:
        assert run_as(A, oldpaths(*plan(failing))).returncode == 3
        succeed_as(B, "repair", "site")
        assert records() == ["register.json"]


def start_with_history():
    start("h/a", "h/s/b", "h/s/c")
    succeed_as(B, *plan("move h/s old"), umask=0o077)


def test_a_colleague_carries_on_from_any_kill():
    plan_text = "withdraw h/a names\nwithdraw old/b names\nmove old/c k/l/c"
    for umask, command in itertools.product([0o022, 0o077], ["repair", "apply"]):
        for _ in kills(start_with_history, plan_text, umask):
            assert visit("h/s/c") == visit("old/c") == "h/s/c"
            if command == "repair":
                succeed_as(B, "repair", "site")
            succeed_as(B, *plan(plan_text), umask=umask)
            succeed_as(A, "audit", "site")
            assert visit("k/l/c") == "h/s/c" and visit("h/s/b").endswith("Reason: names\n")
            assert Path("site/oldpaths/withdrawn/old/b").read_text() == "h/s/b"
            assert records() == ["register.json", "withdrawn"]


def start_with_upload():
    """Someone's file was swapped out of the tree, and has yet to be rescued."""
    start("h/1")
    os.makedirs("site/oldpaths/exchange/links/h/new")
    Path("site/oldpaths/exchange/links/h/new/draft").write_text("precious")
    for folder in Path("site/oldpaths").glob("**/"):
        give(folder, OFFICE, 0o2775)


def test_a_colleague_finishes_any_rescue():
    for _ in kills(start_with_upload, "# Nothing moves.", umask=0o077):
        succeed_as(B, "repair", "site")
        [rescued] = Path("site/oldpaths/rescued").glob("*/h/new/draft")
        assert run_as(B, ["cat", rescued]).stdout == "precious"
        assert records() == ["register.json", "rescued"]


def start_with_secrets(secrets):
    start("h/1")
    Path("site/public/draft").touch()
    Path("site/oldpaths/withdrawn").mkdir()
    for secret in secrets:
        give(f"site/{secret}", A, 0o700)


def test_what_a_colleague_may_not_read_does_not_stop_them():
    file, folder = "public/draft", "oldpaths/withdrawn"
    for secrets in [[file], [folder], [file, folder]]:
        for _ in kills(lambda: start_with_secrets(secrets), "move h g"):
            succeed_as(B, *plan("move h g"))
            assert visit("g/1") == "h/1" and records() == ["register.json", "withdrawn"]


def start_with_own_folder():
    start("mine/1", "h/2")
    give("site/public/mine", A, 0o2755)


def test_a_move_that_only_one_colleague_could_make_holds_up_nothing_else():
    for _ in kills(start_with_own_folder, "move mine ours"):
        # Only A can take a decided change any further in a folder that only A can write.
        if "pending.json" in records() and not os.path.islink("site/public/mine"):
            refused = run_as(B, oldpaths("repair", "site"))
            assert refused.returncode == 3
            assert refused.stderr.endswith("oldpaths: site/public/mine: access is denied\n")
        else:
            succeed_as(B, *plan("move h g"))
            succeed_as(B, "audit", "site")

        succeed_as(A, "repair", "site")
        assert visit("mine/1") == "mine/1" and records() == ["register.json"]


def test_an_earlier_versions_leftovers_are_set_aside_and_no_file_is_lost():
    start_with_upload()
    os.makedirs("site/oldpaths/staging/links")
    for folder in Path("site/oldpaths").glob("*/**/"):
        give(folder, A, 0o2755)

    warnings = succeed_as(B, *plan("move h g")).stderr
    assert all(f"oldpaths/{place}.set-aside-1" in warnings for place in ["staging", "exchange"])
    assert succeed_as(B, "repair", "site").stderr == ""
    assert "oldpaths/rescued/1/h/new/draft" in succeed_as(A, "repair", "site").stderr
    assert Path("site/oldpaths/rescued/1/h/new/draft").read_text() == "precious"
    assert records() == ["register.json", "rescued"]


def test_leftovers_are_not_set_aside_from_inside_them():
    start_with_upload()
    give("site/oldpaths/exchange/links/h/new", A, 0o2755)
    top = os.getcwd()
    command = oldpaths("repair", f"{top}/site")
    refused = run_as(B, command, folder="site/oldpaths/exchange/links/h")
    assert refused.returncode == 1 and refused.stderr.endswith("Run it from another folder\n")
    assert "set aside" in succeed_as(B, "repair", "site").stderr


def test_a_working_folder_that_may_not_be_entered_stops_nothing():
    start("h/1")
    os.mkdir("private")
    give("private", OFFICE, 0o700)
    plan("move h g")
    top = os.getcwd()
    result = run_as(B, oldpaths("apply", f"{top}/site", f"{top}/plan"), folder="private")
    assert (result.returncode, result.stderr) == (0, ""), result.stderr


def test_a_dataset_that_can_not_be_linked_is_named():
    if not HARD_LINKS_ARE_PROTECTED:
        return

    start("h/1", mode=0o644)
    refused = run_as(B, oldpaths(*plan("move h g")))
    assert (refused.returncode, refused.stderr) == (3, complaint_about("h/1")), refused.stderr


def tree_and_register():
    tree = {path: path.lstat().st_ino for path in Path("site/public").rglob("*")}
    return tree, Path("site/oldpaths/register.json").read_bytes()


def test_any_plan_names_the_dataset_that_stops_it_and_the_advice_works():
    if not HARD_LINKS_ARE_PROTECTED:
        return

    plans = ["move old g", "move old/c c", "move old h/s", "withdraw old why", "move old/c h/s/c"]
    mends = [(B, 0o444), (A, 0o664)]
    for plan_text, mode, mend in itertools.product(plans, [0o644, 0o620, 0o600], mends):
        start_with_history()
        give("site/public/old/c", A, mode)
        before = tree_and_register()
        refused = run_as(B, oldpaths(*plan(plan_text)))
        assert (refused.returncode, refused.stderr) == (3, complaint_about("old/c")), refused.stderr
        assert tree_and_register() == before

        # A dry run doesn't try permissions, and the plan doesn't count as applied.
        assert "dry run: " in succeed_as(B, *plan(plan_text), "--dry-run").stdout
        give("site/public/old/c", *mend)
        assert "applied: " in succeed_as(B, *plan(plan_text)).stdout
        succeed_as(B, "audit", "site")


def test_a_replaced_dataset_that_can_not_be_read_is_named():
    if not HARD_LINKS_ARE_PROTECTED:
        return

    start("h/1", "h/2", mode=0o600)
    Path("site/public/h/1").write_text("It's longer than its notice.\n" * 100)
    refused = run_as(B, oldpaths(*plan("replace h/1 why with h/2")))
    assert (refused.returncode, refused.stderr) == (3, complaint_about("h/1")), refused.stderr


def start_with_list():
    start("old/1", "new/1")
    succeed_as(A, *plan("replace old why with new"), umask=0o077)


def test_a_colleague_finishes_any_update_of_a_list():
    for _ in kills(start_with_list, "move new newer", umask=0o077):
        assert visit(visit("old/1").split("See: ")[1].strip()) == "new/1"
        succeed_as(B, *plan("move new newer"))
        assert visit("old/1").endswith("why\nSee: newer/1\n")
        assert records() == ["register.json", "withdrawn"]


def test_a_notice_that_can_not_be_rewritten_stops_the_plan_before_it_begins():
    start_with_list()
    give("site/public/old", A, 0o2755)
    before = tree_and_register()
    refused = run_as(B, oldpaths(*plan("move new newer")))
    assert refused.returncode == 3
    assert refused.stderr == "oldpaths: site/public/old: access is denied\n"
    assert tree_and_register() == before and "pending.json" not in records()


def whole_site():
    def held(path):
        stat = path.lstat()
        return stat.st_ino, stat.st_mode, stat.st_nlink, path.is_file() and path.read_bytes()

    return {path: held(path) for path in Path("site").rglob("*")}


def complaint_about_sticky(path):
    advice = "its folder is sticky, so you must own one or the other"
    return f"oldpaths: site/{path} ({advice}): access is denied\n"


def test_a_sticky_folder_stops_a_plan_before_it_begins():
    for folder, text, named in [("h", "withdraw h/a names", "h/a"), ("", "move h g", "h")]:
        start("h/a", "k/b")
        give(f"site/public/{folder}", A, 0o3775)
        before = whole_site()
        refused = run_as(B, oldpaths(*plan(text)))
        assert refused.returncode == 3
        assert refused.stderr == complaint_about_sticky(f"public/{named}"), refused.stderr
        assert whole_site() == before

        succeed_as(B, *plan("withdraw k/b names"))
        succeed_as(A, *plan(text))


def check_sticky_folder(folder):
    """A plan is stopped just if it has to replace something there that the system won't let it."""
    plans = [
        "withdraw h/a why",
        "move h g",
        "move h/s t",
        "move k/c h/c",
        "move k/c h/Thumbs.db",
        "move k l",
        "move old/d old/e",
    ]
    sticky = Path("site", folder)
    for text, (folder_owner, owner) in itertools.product(plans, [(A, A), (A, B), (B, A)]):

        def set_up():
            start("h/a", "h/s/b", "h/notice", "h/d", "k/c")
            succeed_as(A, *plan("replace h/notice why with k/c\nmove h/d old/d"))
            Path("site/public/h/Thumbs.db").touch()
            for entry in sticky.iterdir():
                os.lchown(entry, owner, GROUP)
            give(sticky, folder_owner, 0o3775)
            return whole_site()

        # Root may, and so shows what the plan replaces.
        before = set_up()
        as_root = succeed(*plan(text))
        after = whole_site()
        replaced = [
            path.relative_to("site")
            for path, (inode, *_) in before.items()
            if path.parent == sticky and path in after and after[path][0] != inode
        ]

        before = set_up()
        result = run_as(B, oldpaths(*plan(text)))
        case = f"{text} in {folder}, owned by {folder_owner} and {owner}: {result.stderr}"
        if replaced and B not in [folder_owner, owner]:
            assert result.returncode == 3 and whole_site() == before, case
            assert result.stderr in map(complaint_about_sticky, replaced), case
        else:
            assert (result.returncode, result.stdout) == (0, as_root.stdout), case
        succeed_as(B, "audit", "site")


def test_no_sticky_folder_in_the_tree_leaves_a_plan_half_done():
    for folder in ["public", "public/h", "public/h/s"]:
        check_sticky_folder(folder)


def test_no_sticky_folder_beside_the_tree_leaves_a_plan_half_done():
    for folder in ["oldpaths", "oldpaths/withdrawn", "oldpaths/withdrawn/h"]:
        check_sticky_folder(folder)


def test_a_file_that_a_sticky_folder_keeps_from_being_rescued_leaves_no_empty_refuge():
    start_with_upload()
    give("site/oldpaths/exchange/links/h/new/draft", A, 0o664)
    give("site/oldpaths/exchange/links/h/new", A, 0o3775)
    succeed_as(B, "repair", "site")
    assert records() == ["exchange.set-aside-1", "register.json"]


def test_an_owner_outside_the_sites_group_keeps_the_tree_in_that_group():
    web_server = 61033
    for mode in [0o2750, 0o2755]:
        start("h/1", "h/2")
        for path in [Path("site"), *Path("site").rglob("*")]:
            os.chown(path, A, web_server)
            os.chmod(path, mode if path.is_dir() else 0o640)

        succeed_as(A, *plan("withdraw h/2 why\nmove h g"))
        for path in ["public/g", "oldpaths/register.json", "oldpaths/withdrawn/h"]:
            assert os.stat(f"site/{path}").st_gid == web_server, f"{path} has another group"


if os.geteuid() != 0:
    report_skip("only root can give files to other users")
elif not shutil.which("strace"):
    report_skip("strace is needed, to kill a run at a chosen point")
else:
    run_tests(globals())
