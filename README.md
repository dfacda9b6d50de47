# oldpaths

oldpaths lets you reorganize a published tree of data files on Linux without breaking the paths that
people have cited. You write the moves and withdrawals in a plan, and it carries them out. It keeps
a register of every path that was ever published. Each old path leads straight to its file's present
location through a symbolic link, and a withdrawn file is replaced by a notice that says why.

## Reorganizing a tree
Run `stet build`, and copy tmp/main to a folder on your PATH under the name `oldpaths`. Then try
these examples in order, in an empty folder.

A *site* is a folder with two others in it. `public/` is the tree that you serve, and `oldpaths/`
holds the register and the withdrawn files. Each file that you publish is a *dataset*. This starts a
site with two datasets:

```sh
oldpaths init site
mkdir -p site/public/health/vets
echo 'week,cases' > site/public/health/flu.csv
echo 'farm,cows' > site/public/health/vets/herds.csv
oldpaths publish site
```

A plan has a step on each line. `move` takes a file or a folder, and its whole new path. A folder
that moves whole leaves one link:

```sh
echo 'move health welfare/health' > 2027.plan
oldpaths apply site 2027.plan
```

```text
link health -> welfare/health
applied: 2 moved, 0 withdrawn
```

`withdraw` takes a file or a folder, and a reason, which is quoted as in a shell. This plan scatters
the folder's contents, so its one link becomes several:

```sh
cat > 2028.plan <<'END'
move welfare/health/vets farming
withdraw welfare/health/flu.csv "It named patients."
END
oldpaths apply site 2028.plan
```

```text
archive welfare/health/flu.csv
link health/flu.csv -> welfare/health/flu.csv
link health/vets -> farming
link welfare/health/vets -> farming
applied: 1 moved, 1 withdrawn
```

Both of the first paths still work. One reaches its data and the other its notice, and the audit
tries all the rest:

```sh
cat site/public/health/vets/herds.csv
cat site/public/health/flu.csv
oldpaths audit site
```

```text
farm,cows
This dataset has been withdrawn.

Dataset: welfare/health/flu.csv
Withdrawn: 2027-01-07
Reason: It named patients.
tried 5 paths of 2 datasets, and all of them work
```

## Commands
| Command | What it does |
|-|-|
| `init SITE` | Starts a register. `public/` may already hold a tree. |
| `publish SITE` | Registers each new file in the tree as a dataset, apart from [litter](#litter). |
| `apply SITE PLAN` | Carries out a plan, whole or not at all. With `--dry-run`, it only shows what it would do. |
| `revise SITE PATH` | Accepts new editions of the datasets at or below PATH, after you've changed them in place. |
| `audit SITE` | Follows every historical path, and checks its link and the contents that it reaches. |
| `repair SITE` | Finishes an interrupted change, and restores links and notices. |
| `list SITE [PATH]` | Prints each path, its first date, its status and its dataset's location, between tabs. |
| `where SITE PATH` | Prints where a file's dataset is now, and then each one that its notice lists. |

The exit code is 1 for a refusal or a failed audit, 2 for a wrong command line, and 3 if the plan or
a file of the site couldn't be read or written. After a crash, run the same command again. A plan
that was ever applied isn't carried out again, so to repeat one on purpose, add or change a comment,
which begins with `#`.

A command prints once it has unlocked the site, so you can pipe it into a loop that runs others. You
can run it from inside the tree, unless the change replaces that folder, as a move of the whole
folder does. That's refused, also in a dry run, so run it from another. NOTES.md has the finer
rules.

## Splitting, merging and correcting
A notice can list the datasets that have taken the withdrawn one's place, which are its
*successors*. Two more kinds of line in a plan name them:

| Line | What it does |
|-|-|
| `replace PATH "REASON" with NEW...` | Withdraws a file or a folder, and gives these successors to each dataset that it withdraws. |
| `refer PATH to NEW...` | Gives them to a file or a folder that's already all withdrawn, in place of any that it had. |

Each NEW is a published file or folder, named by where it is at that line. It stands for the
datasets there that aren't withdrawn once the line is done, so publish the new files first.

```sh
mkdir -p site/public/crime/regions
for name in all regions/north regions/south regions/west mainland west-v2; do
  echo 'year,thefts' > site/public/crime/$name.csv
done
oldpaths publish site

# A split
echo 'replace crime/all.csv "Now kept by region." with crime/regions' > split.plan
oldpaths apply site split.plan

# A merge
cat > merge.plan <<'END'
replace crime/regions/north.csv "Merged." with crime/mainland.csv
replace crime/regions/south.csv "Merged." with crime/mainland.csv
withdraw crime/regions/west.csv "It named victims."
END
oldpaths apply site merge.plan            # prints update crime/all.csv
cat site/public/crime/all.csv
```

```text
This dataset has been withdrawn.

Dataset: crime/all.csv
Withdrawn: 2027-01-07
Reason: Now kept by region.
See: crime/mainland.csv
Also withdrawn: crime/regions/west.csv
```

A list follows successors to any depth, and gives their present locations. Any plan that changes one
rewrites that notice, and prints an `update` line for it.

```sh
# A correction
echo 'refer crime/regions/west.csv to crime/west-v2.csv' > correct.plan
oldpaths apply site correct.plan          # updates both crime/all.csv and crime/regions/west.csv
oldpaths where site crime/all.csv
```

```text
notice	crime/all.csv
data	crime/mainland.csv
data	crime/west-v2.csv
```

## Litter
Opening a folder on a Mac or on Windows can drop a file in it. A regular file that's named exactly
`.DS_Store`, `Thumbs.db` or `desktop.ini` is *litter*, at any depth. Capitals count, and a folder or
a link is never litter.

`publish` and `audit` pass over litter. A change throws it away, without a word, if it replaces the
folder around it or has to put something at that very path in the tree. It isn't taken along. All
other litter stays where it is, and a dry run or a refused plan removes none. It can still get in
the way, as the [limits](#limits) say.

A dataset with such a name, from a plan or from an earlier version's `publish`, is still a dataset.
It moves with its folder and is audited, and to stop serving it you withdraw it.

## Serving a site
Serve `public/` with a web server that follows symbolic links. Back it up together with `oldpaths/`,
keeping symbolic and hard links, as `cp -a` and `rsync -aH` do. Tell those who mirror the tree to
copy links as links, as `rsync -a` does, since two folders' links can form a loop.

You can shut the web server out of `oldpaths/` with ACLs, and it can still read the notices. If one
that an earlier version wrote is closed to it, which the audit doesn't see, run `setfacl -b` on it.

## Sharing a site
Put the colleagues in one group, here `data`, and give it the site after `init`:

```sh
chgrp -R data site
chmod -R g+rwX site
find site -type d -exec chmod g+s {} +
```

The folders that the program makes below `oldpaths/` then take the group, permissions and ACLs of
the one that they're in, whatever anyone's umask is, and a colleague with the same rights can finish
another's run.

What people add to `public/` has to be open to the group too. To move or withdraw a dataset, you
must be able to write its folder, and own the file or be able to read and write it. So add files
with `umask 002`, or run `setfacl -R -d -m g::rwX site/public` once. You must also be able to
write the folder of each notice whose list your plan changes.

In a sticky folder, you must own the folder, or each file, link or folder in it that your plan
replaces. Otherwise the plan names what stops it, and exits with 3 before anything changes. Every
change replaces the register, so don't make `oldpaths/` sticky.

To mend an existing site, run the same three commands as root, and then `oldpaths repair site`. The
program never changes the permissions of existing folders in `oldpaths/withdrawn/` and
`oldpaths/rescued/`, but those commands do, so tighten again any that you had tightened. Only those
who can write there can withdraw. Have everyone use this version, since an earlier one can't read a
register that it has saved.

## Limits
**The disk**
- A site has to be on one case-sensitive file system that has hard links and can swap two names,
  such as ext4. NFS can't.
- If a command's output goes to a full disk, it exits with 101, though any change is made. Only
  `list` and `where` exit with 3.

**Litter**
- Litter can be in the way. In `oldpaths/exchange/`, where a change keeps what it swaps, it stops
  `repair`, and in `oldpaths/withdrawn/` it can stop a withdrawal. Remove it by hand.
- If litter lands in a folder that's being cleared away, `apply` exits with 3 and has to be run
  again.
- An edition that's saved over an old path's link is thrown away if that path has one of litter's
  names.

**Permissions**
- One folder in the tree that you can't read stops every change.
- A dry run doesn't try permissions, so a plan that passes one can still exit with 3, which leaves
  the tree as it was.
- A merged folder takes one folder's mode, so a merge can close a public path or open a private one.
  A moved folder always gives its owner full rights.
- `oldpaths/withdrawn/` is as open as `oldpaths/` until you tighten it.

**Mistakes that it doesn't prevent**
- Someone can overwrite a dataset by hand. The audit reports that.
- `init` starts afresh on a site whose register was lost, so the old paths are forgotten. An older
  register.json that's put in place of the current one is believed, so the later paths and plans
  are forgotten.
- `revise SITE ""` accepts every edition, as can happen when a script's variable is unset.
- A withdrawn `.htaccess` becomes a notice, which a web server may read as its settings.

**Time and memory**
- With 200,000 datasets, a plan took from 4 seconds for one file to 31 for all of them, and up to
  470 MB. An audit of their 600,000 paths took 17 seconds, with tiny files. It reads every dataset
  once.
- Every notice holds its whole list, so replacing 3,000 datasets with 3,000 others writes 9 million
  lines. A plan that rewrote 200,000 short notices took 20 seconds and 390 MB.
- Two shapes of plan are slow. After `refer` corrected 1,000 `replace` lines, splitting their
  earlier successor into 10,000 files took 6 seconds and 900 MB, and `where` then needed that memory
  too. A plan of 10,000 `refer` lines that each name a folder with 10,000 withdrawn files took 8
  seconds.

## How sure it is
The proofs cover what the program decides. What it then does on the disk is only tested.

**These are proved:**
- The register never forgets a path, gives one to another dataset or undoes a withdrawal, and a plan
  that it records isn't begun again.
- An accepted plan records just the moves, withdrawals and successors that its lines ask for.
- In the tree as a change means to leave it, every published path reaches its dataset or notice
  through at most one link. A folder gets a single link if every path that was ever published in it
  now leads to the same name in one other folder, which isn't above it.
- The steps that a change decides on displace no file, apart from litter, at a path that stays
  unpublished.
- A notice's list is made from just the present locations that its successors lead to.
- `publish` never takes a file with one of litter's names for a new dataset.
- The audit passes only if every path and every dataset has passed its check.
- A dry run, an audit and `where` write no files.

**These are only tested,** mostly on a simulated disk:
- Plans, registers and the tree are read correctly, a repeated plan is recognized, the right plans
  are refused, and notices and messages say what they should.
- The tree ends up as it was meant to, through many generated histories.
- Old paths work during a change, and after a kill, a power cut or a disk fault. The plan is then
  applied whole or not at all.
- The audit notices damage, and a repair destroys no file. Removing the file that a refusal says
  isn't the published one loses no dataset.
- Commands that run at once take turns, and a file that someone saves during a change isn't lost,
  unless it's litter.
- Folders and notices get the right permissions, and a colleague can finish another's run. The tests
  imitate colleagues, and haven't been tried with real second users.

To check all this, run `stet prove --thorough` and `stet test --thorough --scripts`. Some of the
scripts need root or strace, and are skipped without them.
