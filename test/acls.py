#!/usr/bin/env python3
# Moves and makes folders that have ACLs. The simulated disk has none, so this runs the built
# program, $PROGRAM, on a real one. It starts in an empty folder.
import itertools
import os
import struct
import subprocess

ACCESS, DEFAULT = "system.posix_acl_access", "system.posix_acl_default"


def acl_for(user):
    """An ACL as Linux stores it, in which `user` may read."""
    entries = [(0x01, 7, -1), (0x02, 5, user), (0x04, 5, -1), (0x10, 5, -1), (0x20, 0, -1)]
    return struct.pack("<I", 2) + b"".join(struct.pack("<HHi", *entry) for entry in entries)


def oldpaths(*arguments):
    subprocess.run([os.environ["PROGRAM"], *arguments], check=True, stdout=subprocess.DEVNULL)


def start(site):
    os.makedirs(f"{site}/public/a/s")
    open(f"{site}/public/a/s/x", "w").close()
    oldpaths("init", site)
    oldpaths("publish", site)


with open("plan", "w") as plan:
    plan.write("move a b\n")

# The web server, user 33, can read what's saved in the folder after it has moved.
start("site")
os.setxattr("site/public/a", DEFAULT, acl_for(33))
oldpaths("apply", "site", "plan")
open("site/public/b/new", "w").close()
assert ACCESS in os.listxattr("site/public/b/new"), "the new file has no ACL"


def permissions(folder):
    stat = os.stat(folder)
    acls = {name: os.getxattr(folder, name) for name in os.listxattr(folder) if "acl" in name}
    return stat.st_mode, stat.st_uid, stat.st_gid, acls


# Whichever ACLs there are, a moved folder has the ones that it had, and gains none from the folder
# above it or from the place where it's staged.
places = [("oldpaths", DEFAULT), *itertools.product(["public/a", "public/a/s"], [ACCESS, DEFAULT])]
for number, chosen in enumerate(itertools.product([False, True], repeat=len(places))):
    site = f"site-{number}"
    start(site)
    given = list(itertools.compress(places, chosen))
    for user, (folder, name) in enumerate(given, start=1000):
        os.setxattr(f"{site}/{folder}", name, acl_for(user))

    before = [permissions(f"{site}/public/{folder}") for folder in ["a", "a/s"]]
    oldpaths("apply", site, "plan")
    after = [permissions(f"{site}/public/{folder}") for folder in ["b", "b/s"]]
    assert after == before, f"with {given}: {before} became {after}"


def folders_below(top):
    return [folder for folder, _, _ in os.walk(top)][1:]


def withdraw_and_rescue(site, name):
    """Returns the folders that this makes below oldpaths/."""
    before = folders_below(f"{site}/oldpaths")
    os.makedirs(f"{site}/public/{name}/s")
    open(f"{site}/public/{name}/s/x", "w").close()
    oldpaths("publish", site)

    os.makedirs(f"{site}/oldpaths/exchange/links/{name}/s")
    open(f"{site}/oldpaths/exchange/links/{name}/s/draft", "w").close()
    with open("plan", "w") as plan:
        plan.write(f"withdraw {name} why\n")
    oldpaths("apply", site, "plan")
    return [folder for folder in folders_below(f"{site}/oldpaths") if folder not in before]


def set_permissions(folder, mode, group, acls):
    os.chown(folder, -1, group)
    for name in [ACCESS, DEFAULT]:
        os.setxattr(folder, name, acl_for(1000 + group) if name in acls else b"")
    os.chmod(folder, mode)


# Whatever the umask, a folder that the program makes for itself is like the one that it's in. One
# that's there already stays as the office has set it.
groups = [1, 2] if os.geteuid() == 0 else [os.getgid()] * 2
acl_choices = [[], [ACCESS], [DEFAULT], [ACCESS, DEFAULT]]
choices = itertools.product([0o000, 0o022, 0o077], [0o2775, 0o770], acl_choices, acl_choices)
for number, (umask, mode, acls, later_acls) in enumerate(choices):
    site = f"own-{number}"
    start(site)
    os.umask(umask)
    set_permissions(f"{site}/oldpaths", mode, groups[0], acls)
    kept = [f"{site}/oldpaths/{folder}" for folder in ["withdrawn", "rescued"]]
    for name in ["b", "c"]:
        before = {folder: permissions(folder) for folder in folders_below(f"{site}/oldpaths")}
        made = withdraw_and_rescue(site, name)
        assert len(made) >= 5 and all(permissions(folder) == was for folder, was in before.items())
        for folder in made:
            got, wanted = permissions(folder), permissions(os.path.dirname(folder))
            assert got == wanted, f"with umask {umask:03o}, {folder} has {got}, not {wanted}"
        for folder in kept:
            set_permissions(folder, 0o750, groups[1], later_acls)


def acl_against(user):
    """An ACL that shuts `user` out, and nobody else."""
    entries = [(0x01, 7, -1), (0x02, 0, user), (0x04, 5, -1), (0x10, 5, -1), (0x20, 5, -1)]
    return struct.pack("<I", 2) + b"".join(struct.pack("<HHi", *entry) for entry in entries)


def apply(site, text):
    with open("plan", "w") as plan:
        plan.write(text)
    oldpaths("apply", site, "plan")


def is_open_to_all(file):
    mode, _, _, acls = permissions(file)
    return mode & 0o777 == 0o644 and not acls


# The web server is shut out of oldpaths/. It can read a notice, but still not the withdrawn file.
os.umask(0o022)
start("closed")
for name in [ACCESS, DEFAULT]:
    os.setxattr("closed/oldpaths", name, acl_against(33))
apply("closed", "withdraw a/s/x names\n")
assert is_open_to_all("closed/public/a/s/x"), "the notice has the ACL of oldpaths/"
assert os.getxattr("closed/oldpaths/withdrawn/a/s", ACCESS) == acl_against(33)


# However a notice comes to be written, and whichever folders shut the web server out, anyone can
# read it. No dataset's own file gains or loses an ACL, in the tree or once it's put away.
places = list(itertools.product(["oldpaths", "public/a"], [ACCESS, DEFAULT]))
choices = itertools.product([0o000, 0o077], *[[False, True]] * len(places))
for number, (umask, *chosen) in enumerate(choices):
    site = f"notices-{number}"
    start(site)
    for name in ["old", "new"]:
        open(f"{site}/public/a/{name}", "w").close()
        os.setxattr(f"{site}/public/a/{name}", ACCESS, acl_against(34))
    oldpaths("publish", site)
    given = list(itertools.compress(places, chosen))
    for folder, name in given:
        os.setxattr(f"{site}/{folder}", name, acl_against(33))

    before = permissions(f"{site}/public/a/old")
    os.umask(umask)
    for text in ["replace a/old why with a/new", "move a/new new", "move a b", "# Restore it."]:
        if text.startswith("#"):
            os.remove(f"{site}/public/b/old")
        apply(site, text)
        assert is_open_to_all(f"{site}/public/a/old"), f"with {given}, after {text}"
        for file in ["oldpaths/withdrawn/a/old", "public/a/new"]:
            assert permissions(f"{site}/{file}") == before, f"with {given}, {file} has changed"
    os.umask(0o022)
