# oldpaths

Reorganizes a published data tree on Linux, and keeps every path that was ever published working.
Old paths become symbolic links that point straight to the current location, and a withdrawn
dataset is replaced by a notice, which can list where its data is now.

Build it with `stet build`, and install tmp/main as `oldpaths`.

## Using it
A site is a folder. Serve its `public/`, with a web server that follows symbolic links. The register
and the withdrawn files are beside that, in `oldpaths/`. Back the two up together, keeping symbolic
and hard links, as `cp -a` and `rsync -aH` do. They have to be on one case-sensitive file system
that has hard links and can swap two names, such as ext4. NFS can't. Tell those who mirror the tree
to copy links as links, as `rsync -a` does, since two folders' links can form a loop.

```sh
oldpaths init site
mkdir -p site/public/health/vets
echo 'week,cases' > site/public/health/flu.csv
echo 'farm,cows' > site/public/health/vets/herds.csv
oldpaths publish site

echo 'move health welfare/health' > 2027.plan
oldpaths apply site 2027.plan             # leaves one link, health -> welfare/health

cat > 2028.plan <<'END'
move welfare/health/vets farming          # a folder or a file, and its whole new path
withdraw welfare/health/flu.csv "It named patients."
END
oldpaths apply site 2028.plan --dry-run
oldpaths apply site 2028.plan             # expands that link, since the contents have scattered

cat site/public/health/vets/herds.csv     # the data
cat site/public/health/flu.csv            # the notice
oldpaths list site health
oldpaths audit site
```

| Command | What it does |
|-|-|
| `init SITE` | Starts a register. `public/` may already hold a tree. |
| `publish SITE` | Registers each new file in the tree as a dataset, apart from litter. |
| `revise SITE PATH` | Accepts new editions of the datasets at or below PATH, after you've changed them in place. |
| `apply SITE PLAN` | Carries out a plan once, whole or not at all. Its words are quoted as in a shell. |
| `audit SITE` | Follows every historical path, and checks its link and the contents that it reaches. |
| `repair SITE` | Finishes an interrupted change, and restores links and notices. |
| `list SITE [PATH]` | Prints each path, its first date, its status and its dataset's location, between tabs. |
| `where SITE PATH` | Prints where a file's dataset is now, and then each one that its notice lists. |

The exit code is 1 for a refusal or a failed audit, 2 for a wrong command line, and 3 if a file
couldn't be read or written. After a crash, run the same command again. A plan that was ever applied
isn't carried out again, so to repeat one on purpose, change a comment in it. NOTES.md has the finer
rules.

A command prints once it has unlocked the site, so you can pipe it into a loop that runs others.

You can run it from inside the tree, unless the change replaces that folder, as a move of the whole
folder does. That's refused, also in a dry run, so run it from another.

With 200,000 datasets, a plan took from 4 seconds for one file to 31 for all of them, and up to 470
MB. An audit of their 600,000 paths took 17 seconds, with tiny files. It reads every dataset once.

## Litter
Opening a folder on a Mac or on Windows can drop a file in it. A regular file that's named exactly
`.DS_Store`, `Thumbs.db` or `desktop.ini` is litter, at any depth. Capitals count, and a folder or a
link is never litter.

`publish` and `audit` pass over litter, and it's never in the way of a plan or a repair. A change
throws it away, without a word, if it replaces the folder around it or has to put something at that
very path. It isn't taken along or rescued. All other litter stays where it is, and a dry run or a
refused plan removes none.

A dataset with such a name, from a plan or from an earlier version's `publish`, is still a dataset.
It moves with its folder and is audited, and to stop serving it you withdraw it. If a file at one of
its paths may be a new edition, a change rescues that.

## Splitting, merging and correcting
Two more lines of a plan give withdrawn datasets successors:

| Line | What it does |
|-|-|
| `replace PATH "REASON" with NEW...` | Withdraws a file or a folder, and gives these successors to each dataset that it withdraws. |
| `refer PATH to NEW...` | Gives them to a file or a folder that's already all withdrawn, in place of any that it had. |

Each NEW is a published file or folder, named by where it is at that line. It stands for the
datasets there that aren't withdrawn once the line is done, so publish the new files first.

```sh
mkdir -p site/public/crime/regions
for name in all regions/north regions/south regions/west mainland west-v2; do
  echo 'year,thefts' > site/public/crime/$name.csv
done
oldpaths publish site

# A split
echo 'replace crime/all.csv "Now kept by region." with crime/regions' > split.plan
oldpaths apply site split.plan

# A merge
cat > merge.plan <<'END'
replace crime/regions/north.csv "Merged." with crime/mainland.csv
replace crime/regions/south.csv "Merged." with crime/mainland.csv
withdraw crime/regions/west.csv "It named victims."
END
oldpaths apply site merge.plan            # prints update crime/all.csv
cat site/public/crime/all.csv
```

```text
This dataset has been withdrawn.

Dataset: crime/all.csv
Withdrawn: 2027-01-07
Reason: Now kept by region.
See: crime/mainland.csv
Also withdrawn: crime/regions/west.csv
```

A list follows successors to any depth, and gives their present locations. Any plan that changes one
rewrites that notice, and prints an `update` line for it.

```sh
# A correction
echo 'refer crime/regions/west.csv to crime/west-v2.csv' > correct.plan
oldpaths apply site correct.plan          # updates both crime/all.csv and crime/regions/west.csv
oldpaths where site crime/all.csv
```

```text
notice	crime/all.csv
data	crime/mainland.csv
data	crime/west-v2.csv
```

Every notice holds its whole list, so replacing 3,000 datasets with 3,000 others writes 9 million
lines. A plan that rewrote 200,000 short notices took 20 seconds and 390 MB.

## Sharing a site
Put the colleagues in one group, here `data`, and give it the site after `init`:

```sh
chgrp -R data site
chmod -R g+rwX site
find site -type d -exec chmod g+s {} +
```

The folders that the program makes below `oldpaths/` then take the group, permissions and ACLs of
the one that they're in, whatever anyone's umask is, and a colleague with the same rights can finish
another's run.

What people add to `public/` has to be open to the group too. To move or withdraw a dataset, you
must be able to write its folder, and own the file or be able to read and write it. So add files
with `umask 002`, or run `setfacl -R -d -m g::rwX site/public` once. A dry run doesn't try
permissions, so a plan that passes one can still fail with exit code 3, which leaves the tree as it
was. You must also be able to write the folder of each notice whose list your plan changes.

In a sticky folder, you must own the folder, or each file, link or folder in it that your plan
replaces. Otherwise the plan names what stops it, and exits with 3 before anything changes. Every
change replaces the register, so don't make `oldpaths/` sticky.

You can shut the web server out of `oldpaths/` with ACLs, and it can still read the notices. If one
that an earlier version wrote is closed to it, which the audit doesn't see, run `setfacl -b` on it.

To mend an existing site, run the same three commands as root, and then `oldpaths repair site`. The
program never changes the permissions of existing folders in `oldpaths/withdrawn/` and
`oldpaths/rescued/`, but those commands do, so tighten again any that you had tightened. Only those
who can write there can withdraw. Have everyone use this version, since an earlier one can't read a
register that it has saved.

## How sure it is
The proofs cover what the program decides. What it then does on the disk is only tested.

**Proved:**
- **The register** never forgets a path, gives one to another dataset, or undoes a withdrawal. A
  dataset's location is always one of its own paths, and no path is inside another. No change that's
  committed, by a command or by a recovery, loses a path, a notice or a plan of the register that
  was read. That a saved register reads back the same is only tested.
- **A plan isn't begun twice:** `apply` only begins a change if the register lacks the plan's
  fingerprint, and the register that it commits has it. Taking the fingerprint, and counting the
  latest plan of an earlier version's register, are only tested.
- **A plan** that's accepted sends each dataset where its steps say, withdraws just those that they
  say, gives each just the successors that they say, leaves every other dataset's entry in the
  register alone, and publishes only the places where datasets end up. Reading a plan, which plans
  are refused and the wording of a notice are only tested.
- **A notice** is the text that it was first given, and then its list. That's made from the present
  location of each dataset that its successors lead to, at any depth, and no other path. Successors
  never lead in a circle, so the list isn't empty if there are any, and it never names a notice that
  has a list of its own. Writing those locations out, in order and once each, and what `update` and
  `where` print are only tested.
- **The layout,** which is how the tree should look after a change, has each dataset at its
  location, and takes every other published path there by one link. Each link's target is a real
  folder or file, behind no other link.
- **A folder that moved whole** has one link in that layout, if every path that was ever published
  in it now leads to the same name in one other folder, and that isn't a folder above it. So a
  folder has several links if a file in it was renamed or moved out earlier, or if it moved into its
  own subfolder.
- **The work** is the list of steps that a change draws up before it touches the tree:
  - It makes each of the layout's links that the tree lacks, and no other.
  - It brings each dataset to its location, and puts each newly withdrawn file away, unless a file
    is there already. Every withdrawn dataset is left with its notice and its present list.
  - A published path is only filled from its own dataset's place, or with its notice.
  - It displaces no draft or other file, apart from litter, at a path that's still unpublished after
    the change. That it spares a draft at a plan's destination, a stranger's file at an old path or
    someone's link is only tested.
  - It doesn't displace the folder that the command is run from. Finding that folder is only tested.
  - Those same steps are prepared outside the tree. They go in only once the change is saved as
    pending, and before the register is replaced.

  Looking at the tree, telling a dataset or a notice from a stranger's file, the relative text of a
  link, a new folder's permissions and carrying the steps out are only tested.
- **Litter:** `publish` never adds a dataset with one of the three names, though it finishes an
  earlier version's interrupted change as it was. Litter in the tree is never named as being in the
  way of the work. Only a regular file with such a name is thrown away as litter, so no draft is.
  Which litter goes and which stays, clearing it away, rescuing an edition of a dataset with such a
  name, and what the audit says of litter are only tested.
- **Blame:** a file at one of a dataset's places that may have the published contents is only called
  a stranger's if another is known to have them. The same goes for the file where the dataset was,
  whatever it holds, and in an interrupted change for any rival of it. Finding and reading those
  files, and that the stranger's is the one that's named, are only tested.
- **The audit** passes only if each path of the register has passed the check of its link, and each
  dataset the check of its contents. That those two checks notice damage is only tested.
- A dry run, an audit and `where` write no files.
- No command prints while it has the site locked. That leaves out the runtime's own messages, such
  as the one about waiting for the lock. That all its output comes afterward is only tested.

**Checked on every run:** a register that's read obeys its rules, an interrupted change keeps the
register's paths, notices and earlier successors, and what's swapped out of the tree is only deleted
if it's an empty folder or litter, or if it was at a published path and is a link, a file with
another name or a notice, even an outdated one.

**Only tested,** on a simulated disk, apart from the scripts in test/, which use a real one:
- On the disk, every old path reaches its dataset or notice through at most one link, and a refused
  plan changes nothing. Generated histories are compared with a plain model. They have plans of
  several lines, successors, new editions, repeated plans, and files published in retired folders
  and through links.
- Old paths, and those in notices' lists, work after a kill, a power cut or a disk fault, and the
  plan is then applied whole or not at all. Two fixed plans get every single fault, and are watched
  at each step. Generated plans get a sample of the faults. `init`, `publish` and `revise` each get
  every single fault in a fixed case.
- Commands that run at once take turns, and a file that someone saves during a change isn't lost,
  unless it's litter.
- Litter in every folder of a generated tree changes nothing that a plan or the audit prints, and
  only goes where a link takes over. In fixed cases, it turns up at each step of a change.
- In generated trees that are damaged at drawn places, the audit names exactly the broken paths. A
  plan or a repair there destroys no file, and either mends every link and notice or changes
  nothing.
- Removing the files that a refusal blames loses no dataset, wherever a fixed plan is killed and
  whichever of its datasets' places a stranger's file is then saved at.
- From each folder of a fixed site, a plan, a mend or an interrupted change does just what it does
  from outside, or is refused and changes nothing.
- A colleague can carry on after another's run is killed at any change to the disk, in a few fixed
  cases, and a dataset that they may not link is named. A sticky folder stops just the plans that it
  has to, before they begin. test/colleagues.py needs root and strace, and is skipped without them.
  It stands in for each colleague by dropping root's privileges and swapping the files' owners.
  `REAL_USERS=1` makes it change user instead, which hasn't been tried yet.

The program can't stop someone from overwriting a dataset by hand, which the audit reports. And it
believes an older register.json that's put in place of the current one, so the paths and plans that
came after it are forgotten.
