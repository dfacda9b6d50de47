# Reviews

## 2027-01-07, at d70eaf1
Four bugs. None of them loses data or breaks an old path.

### What was tried
All with the built program, on ext4:
- 400 random histories against a separate model, with moves, withdrawals, successors and litter.
  About 11,000 plans, of which half were rightly refused, and 2,000 were run with kills at drawn
  renames and removals. Every path, list and withdrawn file was right.
- Odd names and reasons (`#`, quotes, bytes that aren't UTF-8, CRLF), paths of 1,024 bytes and 512
  levels, pipes and links as datasets and under litter's names, and a register that's cut short.
- A site behind a link, a site inside a site, a plan from a pipe, 40 runs at once, litter that
  comes and goes during runs, and plans of 20,000 lines over 20,000 folders (14 seconds at most).

Power cuts and colleagues with different users weren't tried.

### Bugs
**1. After a `refer`, a later split can make each command take minutes and 12 GB.** Publish 4,000
files in `old/`, 40,000 in `big/`, and the files `hub` and `one`. Apply three plans:

```text
replace old/0.csv merged with hub     # the first plan has such a line for each file in old/
refer old to one                      # the second corrects that
replace hub split with big            # the third
```

The third should take about a second, since it writes one notice, and no notice leads to `hub` any
more. With `replace old merged with one` in place of the first two plans, the notices list the same
files, and it does. The answers are right either way, but the cost stays for later commands:

| Command | After the three plans | After the direct plan |
|-|-|-|
| `apply` of the third plan | 131 s, 12 GB | 0.3 s, 55 MB |
| then `audit` | 26 s, 12 GB | 0.8 s, 23 MB |
| then `where site old/1.csv` | 20 s, 12 GB | under 0.1 s, 22 MB |
| then `publish` of one file | 108 s, 12 GB | 0.4 s, 58 MB |

With 2,000 and 20,000 files, the third plan took 24 s and 3 GB.

**2. Piping a long `audit` or `publish` into another command on the same site hangs.** Publish
`health/weekly-report-0001.csv` to `-1000.csv`, change them all in place, and accept the editions:

```sh
oldpaths audit site | while read word path rest; do oldpaths revise site "${path%:}"; done
```

It should revise them all, as it does with 500 files, since commands are said to take turns. It
revised none. `revise` printed "waiting for the lock", and it and the audit waited for each other
until they were killed, after 30 seconds. With 3,000 new files, `oldpaths publish site | while read
word path; do oldpaths where site "$path"; done` hung too. The same loop over `list` works.

**3. Litter that turns up late in a change makes `apply` fail.** Publish 20,000 files in `health/`,
hold that folder open, as a shell or a file server can, and apply `move health welfare`. Once
`health` is a link and its old files have begun to go from `oldpaths/exchange/links/health`, create
`.DS_Store` in the open folder. There's about a fifth of a second to do it in.

The ticket says that litter which turns up there during the change is thrown away, with no line or
warning, so `apply` should print its link and succeed. It exited with 3, and printed
"site/oldpaths/exchange/links/health: the folder isn't empty" and "To finish, run the command
again". The second run clears up, and prints only "this plan is already applied".

**4. Litter below `oldpaths/` blocks a repair or a plan.** README.md says that litter is never in
the way of either. The ticket speaks only of the tree, so the owner may prefer to narrow README.md.
- Kill `apply` while `oldpaths/exchange/` exists, and put a `.DS_Store` in that folder, as looking
  at it on a Mac can. `repair` should finish the change. It exits with 3 and "it isn't a folder"
  each time, and `audit` refuses, until the file is removed by hand.
- Have a dataset `p/Thumbs.db`, withdraw `p/x`, and put litter at `oldpaths/withdrawn/p/Thumbs.db`.
  `withdraw p/Thumbs.db "Litter."` should work, as README.md advises it. It's refused with
  "p/Thumbs.db is in the way, and isn't what was published there", though that file is untouched.

### For the owner to decide
Each of these was seen, and may be deliberate.
- **A new edition can be deleted as litter.** Move a dataset from `a/desktop.ini` to `b/x`, so that
  its old path is a link, and run `sed -i` on that old path. `repair` deletes the edited file with
  no warning. Under any other name it would be in the way. NOTES.md allows this, but README.md says
  that a file "at one of its paths" that may be a new edition is rescued. Likewise, a line that's
  added by hand to a notice named `Thumbs.db` is dropped.
- **A plan may give a dataset one of litter's names,** as in `move a/x a/Thumbs.db`. If a desktop
  then writes that file, every old path serves the litter, and the data is gone. The audit does
  report it. Should such a plan be refused?
- **A path that worked can come to serve unrelated data.** After `move a b`, publish `b/new`, which
  readers can also fetch and cite as `a/new`. Then `move c/o a/new` is accepted with no warning, and
  the audit passes. NOTES.md says that such paths aren't promises.
- **An older register.json is believed.** After one was put back, a forgotten path was given to a
  new dataset, and `revise` took a withdrawal notice for a new edition. The audit then passed.
- **A notice can name a path that was never its dataset's.** One plan with `move a b`,
  `withdraw b/x "Gone."` and `move b c` leaves "Dataset: b/x" in the notice for good. `b/x` isn't
  published, and an unrelated dataset can take it later.
- **A withdrawn file can still change.** If `a/x` and `a/y` are hard links to one file, and `a/x` is
  withdrawn, then rewriting `a/y` in place also rewrites the file kept in `oldpaths/withdrawn/`.
- **Two folders' links can form a loop,** as NOTES.md says, so a crawler that follows links sees an
  endless tree. The audit passes.

## 2027-01-07, a second review, at bf94ca8
Six more bugs. The code is the same as in the review above, so its four still stand.

### What was tried
All with the built program, on ext4, and where the first review didn't look:
- About 11,000 runs of `apply`, `publish`, `revise` and `audit`, each with an error, SIGINT or
  SIGTERM at one system call. No path broke, no file was lost, and a second run always succeeded.
- About 150 kills of three earlier versions in the middle of a plan. This version finished them all.
- Sticky, read-only and private folders, and ACLs. A colleague was stood in for as in
  test/colleagues.py, without changing user.
- Running from inside the tree, files saved between a crash and its repair, a lost register, a full
  disk for the output, 64 open files at most, names such as `.git/config` and `a\b`, and long plans.

Power cuts and real second users weren't tried.

### Bugs
**1. A plan stops halfway if it's run from inside a folder that it moves.** Publish `health/flu.csv`
and `health/herds.csv`, and save this plan beside the site:

```text
move health welfare
withdraw welfare/flu.csv "It named patients."
```

Then `cd site/public/health`, and run `oldpaths apply ../.. ../../../plan`. It should be carried out
whole or not at all. It exits with 3, even for root, and prints "Limits: denied a write to …
because it contains the working folder", "access is denied" and "To finish, run the command again".
`welfare/flu.csv` is now the notice, but **`health/flu.csv` still serves the withdrawn data**, and
`audit` and `list` refuse. Running it again fails in the same way, and so does `repair`, until it's
run from another folder. The move alone is enough, a dry run passes, and absolute paths don't help.

**2. After a crash, `repair` calls the real dataset a stranger's file.** Publish `a/x` and `a/y`,
and kill `move a/x b/x` once `a/x` is a link, but before pending.json is renamed. Then save another
file over the link, as a nightly export does with `mv tmp site/public/a/x`.

`repair` should say that `a/x` is in the way, as it does if the plan had finished. It says "b/x is
in the way, and isn't what was published there", though `b/x` is exactly what was published, and is
its only copy. If the user believes that and removes `b/x`, the dataset is lost. The next `repair`
then succeeds, and serves the other file at both paths. Only the audit reports that.

**3. In a sticky folder, a colleague's plan leaves the site blocked.** Share a site as README.md
says, and `chmod +t site/public/h`, as is common for shared folders. A owns `h`, and `h/a` with mode
664. B has the rights that README.md asks for, and applies `withdraw h/a names`.

It should work, or fail and leave the site as it was. It exits with 3 once the change is pending.
`h/a` is still served, B's `repair`, `publish` and other plans all fail, and `audit`, `list` and
`where` refuse, until someone with more rights repairs it. The message is
"site/oldpaths/exchange/arrivals/h/a: access is denied", where NOTES.md promises the folder or
dataset that stops them. With a sticky `public/`, B's `move h g` also stops, with `g` in the tree.

**4. A plan can take minutes if its lines name a folder with a long history.** Publish 50,000 files
in `daily/`, withdraw that folder, and publish `daily/all.csv`. Then apply a plan with the line
`refer daily/N.csv to daily` for each of them. It took 280 seconds, with the site locked. It should
take about 11, as it does with `to daily/all.csv`, which gives the same tree. With 20,000 files, a
dry run took 32 seconds against 0.4.

**5. A notice can be unreadable to the web server.** Keep the server's user out of the withdrawn
files with a default ACL on `oldpaths/`, such as `d:u:www-data:---`, and apply `withdraw h/a names`.
NOTES.md says that anyone can read a notice. This one has that ACL, so the user is denied `h/a`,
though they can read `h/b` beside it. The audit passes.

**6. Output to a full disk gives exit code 101.** `oldpaths audit site > /dev/full` should exit with
3, as README.md says, and as `list` and `where` do. It exits with 101. So does `apply`, after it has
carried out the plan.

### For the owner to decide
Each of these was seen, and may be deliberate.
- **A merge can close a public path, or open a private one.** With `closed/` at mode 750 and `open/`
  at 755, `move closed all` and `move open all` give `all/` the mode of whichever had more datasets,
  as NOTES.md says. There's no warning, and the audit passes, since it doesn't run as the server.
- **A withdrawn file can become readable to more people.** One from a folder with mode 700 was kept
  under `oldpaths/withdrawn/` in folders with 755. Should README.md advise tightening that folder?
- **`init` accepts a site whose register was lost,** though `oldpaths/withdrawn/` shows its history.
  `publish` then takes the notices for datasets, the old paths are forgotten, and the audit passes.
- **One private folder stops every change.** A colleague's `k/drafts` with mode 700 makes
  `withdraw h/a urgent` exit with 3. So, now and then, does a link that comes and goes elsewhere.
- **Withdrawing a folder turns its `.htaccess` into a notice,** which a server would read as its
  settings.
- **A moved folder with mode 555 gets 755,** though NOTES.md says that it takes the old permissions.
- **A plan with no steps succeeds,** printing "applied: 0 moved, 0 withdrawn". So does one that
  begins with a comment and ends its lines with CR alone.
- **`revise site ""` accepts every changed dataset,** as when a script's variable is unset.
