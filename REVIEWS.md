# Reviews

## 2027-01-07, at d70eaf1
Four bugs. None of them loses data or breaks an old path.

### What was tried
All with the built program, on ext4:
- 400 random histories against a separate model, with moves, withdrawals, successors and litter.
  About 11,000 plans, of which half were rightly refused, and 2,000 were run with kills at drawn
  renames and removals. Every path, list and withdrawn file was right.
- Odd names and reasons (`#`, quotes, bytes that aren't UTF-8, CRLF), paths of 1,024 bytes and 512
  levels, pipes and links as datasets and under litter's names, and a register that's cut short.
- A site behind a link, a site inside a site, a plan from a pipe, 40 runs at once, litter that
  comes and goes during runs, and plans of 20,000 lines over 20,000 folders (14 seconds at most).

Power cuts and colleagues with different users weren't tried.

### Bugs
**1. After a `refer`, a later split can make each command take minutes and 12 GB.** Publish 4,000
files in `old/`, 40,000 in `big/`, and the files `hub` and `one`. Apply three plans:

```text
replace old/0.csv merged with hub     # the first plan has such a line for each file in old/
refer old to one                      # the second corrects that
replace hub split with big            # the third
```

The third should take about a second, since it writes one notice, and no notice leads to `hub` any
more. With `replace old merged with one` in place of the first two plans, the notices list the same
files, and it does. The answers are right either way, but the cost stays for later commands:

| Command | After the three plans | After the direct plan |
|-|-|-|
| `apply` of the third plan | 131 s, 12 GB | 0.3 s, 55 MB |
| then `audit` | 26 s, 12 GB | 0.8 s, 23 MB |
| then `where site old/1.csv` | 20 s, 12 GB | under 0.1 s, 22 MB |
| then `publish` of one file | 108 s, 12 GB | 0.4 s, 58 MB |

With 2,000 and 20,000 files, the third plan took 24 s and 3 GB.

**2. Piping a long `audit` or `publish` into another command on the same site hangs.** Publish
`health/weekly-report-0001.csv` to `-1000.csv`, change them all in place, and accept the editions:

```sh
oldpaths audit site | while read word path rest; do oldpaths revise site "${path%:}"; done
```

It should revise them all, as it does with 500 files, since commands are said to take turns. It
revised none. `revise` printed "waiting for the lock", and it and the audit waited for each other
until they were killed, after 30 seconds. With 3,000 new files, `oldpaths publish site | while read
word path; do oldpaths where site "$path"; done` hung too. The same loop over `list` works.

**3. Litter that turns up late in a change makes `apply` fail.** Publish 20,000 files in `health/`,
hold that folder open, as a shell or a file server can, and apply `move health welfare`. Once
`health` is a link and its old files have begun to go from `oldpaths/exchange/links/health`, create
`.DS_Store` in the open folder. There's about a fifth of a second to do it in.

The ticket says that litter which turns up there during the change is thrown away, with no line or
warning, so `apply` should print its link and succeed. It exited with 3, and printed
"site/oldpaths/exchange/links/health: the folder isn't empty" and "To finish, run the command
again". The second run clears up, and prints only "this plan is already applied".

**4. Litter below `oldpaths/` blocks a repair or a plan.** README.md says that litter is never in
the way of either. The ticket speaks only of the tree, so the owner may prefer to narrow README.md.
- Kill `apply` while `oldpaths/exchange/` exists, and put a `.DS_Store` in that folder, as looking
  at it on a Mac can. `repair` should finish the change. It exits with 3 and "it isn't a folder"
  each time, and `audit` refuses, until the file is removed by hand.
- Have a dataset `p/Thumbs.db`, withdraw `p/x`, and put litter at `oldpaths/withdrawn/p/Thumbs.db`.
  `withdraw p/Thumbs.db "Litter."` should work, as README.md advises it. It's refused with
  "p/Thumbs.db is in the way, and isn't what was published there", though that file is untouched.

### For the owner to decide
Each of these was seen, and may be deliberate.
- **A new edition can be deleted as litter.** Move a dataset from `a/desktop.ini` to `b/x`, so that
  its old path is a link, and run `sed -i` on that old path. `repair` deletes the edited file with
  no warning. Under any other name it would be in the way. NOTES.md allows this, but README.md says
  that a file "at one of its paths" that may be a new edition is rescued. Likewise, a line that's
  added by hand to a notice named `Thumbs.db` is dropped.
- **A plan may give a dataset one of litter's names,** as in `move a/x a/Thumbs.db`. If a desktop
  then writes that file, every old path serves the litter, and the data is gone. The audit does
  report it. Should such a plan be refused?
- **A path that worked can come to serve unrelated data.** After `move a b`, publish `b/new`, which
  readers can also fetch and cite as `a/new`. Then `move c/o a/new` is accepted with no warning, and
  the audit passes. NOTES.md says that such paths aren't promises.
- **An older register.json is believed.** After one was put back, a forgotten path was given to a
  new dataset, and `revise` took a withdrawal notice for a new edition. The audit then passed.
- **A notice can name a path that was never its dataset's.** One plan with `move a b`,
  `withdraw b/x "Gone."` and `move b c` leaves "Dataset: b/x" in the notice for good. `b/x` isn't
  published, and an unrelated dataset can take it later.
- **A withdrawn file can still change.** If `a/x` and `a/y` are hard links to one file, and `a/x` is
  withdrawn, then rewriting `a/y` in place also rewrites the file kept in `oldpaths/withdrawn/`.
- **Two folders' links can form a loop,** as NOTES.md says, so a crawler that follows links sees an
  endless tree. The audit passes.
