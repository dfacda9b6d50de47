#!/usr/bin/env python3
# Moves and makes folders that have ACLs. The simulated disk has none, so this runs the built
# program, $PROGRAM, on a real one.
import itertools
import os
import struct

from harness import plan, run_tests, save, start_site, succeed

ACCESS, DEFAULT = "system.posix_acl_access", "system.posix_acl_default"
WEB_SERVER = 33


def acl(user, their_rights, others_rights):
    """An ACL as Linux stores it."""
    entries = [
        (0x01, 7, -1),
        (0x02, their_rights, user),
        (0x04, 5, -1),
        (0x10, 5, -1),
        (0x20, others_rights, -1),
    ]
    return struct.pack("<I", 2) + b"".join(struct.pack("<HHi", *entry) for entry in entries)


def acl_for(user):
    """An ACL in which `user` may read."""
    return acl(user, their_rights=5, others_rights=0)


def acl_against(user):
    """An ACL that shuts `user` out, and nobody else."""
    return acl(user, their_rights=0, others_rights=5)


def permissions(path):
    stat = os.stat(path)
    acls = {name: os.getxattr(path, name) for name in os.listxattr(path) if "acl" in name}
    return stat.st_mode, stat.st_uid, stat.st_gid, acls


def subsets(items):
    choices = itertools.product([False, True], repeat=len(items))
    return [list(itertools.compress(items, chosen)) for chosen in choices]


def start(umask=0o022):
    """Every site starts out the same, and `umask` holds for what's then done to it."""
    os.umask(0o022)
    start_site("a/s/x")
    os.umask(umask)


def test_the_web_server_can_read_what_is_saved_in_a_folder_after_it_has_moved():
    start()
    os.setxattr("site/public/a", DEFAULT, acl_for(WEB_SERVER))
    succeed(*plan("move a b"))
    save("site/public/b/new", "")
    assert ACCESS in os.listxattr("site/public/b/new"), "the new file has no ACL"


def test_a_moved_folder_has_just_the_acls_that_it_had():
    """It gains none from the folder above it, or from the place where it's staged."""
    in_tree = itertools.product(["public/a", "public/a/s"], [ACCESS, DEFAULT])
    for given in subsets([("oldpaths", DEFAULT), *in_tree]):
        start()
        for user, (folder, name) in enumerate(given, start=1000):
            os.setxattr(f"site/{folder}", name, acl_for(user))

        before = [permissions(f"site/public/{folder}") for folder in ["a", "a/s"]]
        succeed(*plan("move a b"))
        after = [permissions(f"site/public/{folder}") for folder in ["b", "b/s"]]
        assert after == before, f"with {given}: {before} became {after}"


def own_folders():
    return [folder for folder, _, _ in os.walk("site/oldpaths")][1:]


def withdraw_and_rescue(name):
    """Returns the folders that this makes below oldpaths/."""
    before = own_folders()
    save(f"site/public/{name}/s/x", "")
    succeed("publish", "site")

    save(f"site/oldpaths/exchange/links/{name}/s/draft", "")
    succeed(*plan(f"withdraw {name} why"))
    return [folder for folder in own_folders() if folder not in before]


def set_permissions(folder, mode, group, acls):
    os.chown(folder, -1, group)
    for name in [ACCESS, DEFAULT]:
        os.setxattr(folder, name, acl_for(1000 + group) if name in acls else b"")
    os.chmod(folder, mode)


def test_a_folder_that_the_program_makes_for_itself_is_like_the_one_that_it_is_in():
    """That's so whatever the umask. One that's there already stays as the office has set it."""
    groups = [1, 2] if os.geteuid() == 0 else [os.getgid()] * 2
    acl_choices = subsets([ACCESS, DEFAULT])
    choices = itertools.product([0o000, 0o022, 0o077], [0o2775, 0o770], acl_choices, acl_choices)
    for umask, mode, acls, later_acls in choices:
        start(umask)
        set_permissions("site/oldpaths", mode, groups[0], acls)
        for name in ["b", "c"]:
            before = {folder: permissions(folder) for folder in own_folders()}
            made = withdraw_and_rescue(name)
            assert len(made) >= 5
            assert all(permissions(folder) == was for folder, was in before.items())
            for folder in made:
                got, wanted = permissions(folder), permissions(os.path.dirname(folder))
                assert got == wanted, f"with umask {umask:03o}, {folder} has {got}, not {wanted}"
            for folder in ["withdrawn", "rescued"]:
                set_permissions(f"site/oldpaths/{folder}", 0o750, groups[1], later_acls)


def is_open_to_all(file):
    mode, _, _, acls = permissions(file)
    return mode & 0o777 == 0o644 and not acls


def test_a_web_server_that_is_shut_out_of_oldpaths_can_read_a_notice_but_not_the_withdrawn_file():
    start()
    for name in [ACCESS, DEFAULT]:
        os.setxattr("site/oldpaths", name, acl_against(WEB_SERVER))
    succeed(*plan("withdraw a/s/x names"))
    assert is_open_to_all("site/public/a/s/x"), "the notice has the ACL of oldpaths/"
    assert os.getxattr("site/oldpaths/withdrawn/a/s", ACCESS) == acl_against(WEB_SERVER)


def test_anyone_can_read_any_notice_whichever_folders_shut_the_web_server_out():
    """And no dataset's own file gains or loses an ACL, in the tree or once it's put away."""
    places = list(itertools.product(["oldpaths", "public/a"], [ACCESS, DEFAULT]))
    for umask, given in itertools.product([0o000, 0o077], subsets(places)):
        start()
        for name in ["old", "new"]:
            save(f"site/public/a/{name}", "")
            os.setxattr(f"site/public/a/{name}", ACCESS, acl_against(34))
        succeed("publish", "site")
        for folder, name in given:
            os.setxattr(f"site/{folder}", name, acl_against(WEB_SERVER))

        before = permissions("site/public/a/old")
        os.umask(umask)
        for text in ["replace a/old why with a/new", "move a/new new", "move a b", "# Restore it."]:
            if text.startswith("#"):
                os.remove("site/public/b/old")
            succeed(*plan(text))
            assert is_open_to_all("site/public/a/old"), f"with {given}, after {text}"
            for file in ["oldpaths/withdrawn/a/old", "public/a/new"]:
                assert permissions(f"site/{file}") == before, f"with {given}, {file} has changed"


run_tests(globals())
