#!/usr/bin/env python3
# Moves folders that have ACLs. The simulated disk has none, so this runs the built program,
# $PROGRAM, on a real one. It starts in an empty folder.
import itertools
import os
import struct
import subprocess

ACCESS, DEFAULT = "system.posix_acl_access", "system.posix_acl_default"


def acl_for(user):
    """An ACL as Linux stores it, in which `user` may read."""
    entries = [(0x01, 7, -1), (0x02, 5, user), (0x04, 5, -1), (0x10, 5, -1), (0x20, 0, -1)]
    return struct.pack("<I", 2) + b"".join(struct.pack("<HHi", *entry) for entry in entries)


def oldpaths(*arguments):
    subprocess.run([os.environ["PROGRAM"], *arguments], check=True, stdout=subprocess.DEVNULL)


def start(site):
    os.makedirs(f"{site}/public/a/s")
    open(f"{site}/public/a/s/x", "w").close()
    oldpaths("init", site)
    oldpaths("publish", site)


with open("plan", "w") as plan:
    plan.write("move a b\n")

# The web server, user 33, can read what's saved in the folder after it has moved.
start("site")
os.setxattr("site/public/a", DEFAULT, acl_for(33))
oldpaths("apply", "site", "plan")
open("site/public/b/new", "w").close()
assert ACCESS in os.listxattr("site/public/b/new"), "the new file has no ACL"


def permissions(folder):
    stat = os.stat(folder)
    acls = {name: os.getxattr(folder, name) for name in os.listxattr(folder) if "acl" in name}
    return stat.st_mode, stat.st_uid, stat.st_gid, acls


# Whichever ACLs there are, a moved folder has the ones that it had, and gains none from the folder
# above it or from the place where it's staged.
places = [("oldpaths", DEFAULT), *itertools.product(["public/a", "public/a/s"], [ACCESS, DEFAULT])]
for number, chosen in enumerate(itertools.product([False, True], repeat=len(places))):
    site = f"site-{number}"
    start(site)
    given = list(itertools.compress(places, chosen))
    for user, (folder, name) in enumerate(given, start=1000):
        os.setxattr(f"{site}/{folder}", name, acl_for(user))

    before = [permissions(f"{site}/public/{folder}") for folder in ["a", "a/s"]]
    oldpaths("apply", site, "plan")
    after = [permissions(f"{site}/public/{folder}") for folder in ["b", "b/s"]]
    assert after == before, f"with {given}: {before} became {after}"
