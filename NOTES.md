# Notes

## Rules that must always hold
1. Every path that was ever published reaches its dataset or that dataset's withdrawal notice, even
   in the middle of a reorganization, and after a crash or a power cut. So does every path in a
   notice's list.
2. A retired path is never given to an unrelated dataset.
3. A forwarding link points straight to the current location, so no path goes through two links.
4. A folder that moved whole leaves one link, until its contents scatter.
5. A change never destroys a file, whether it's published, withdrawn or someone's draft. It discards
   only outdated notices, and litter whose place is taken. A draft is never taken for litter, so it
   blocks the move of its folder.
6. A plan is carried out whole or not at all, whichever folder it's run from and whichever folders
   are sticky, and never twice. A refused plan and a dry run change nothing.
7. The audit passes only if every historical path reaches what it should.
8. A withdrawal is final: its file is never served again, and nothing in its notice changes but the
   list. That list says exactly where the data is now, however the successors are later moved,
   replaced or withdrawn.
9. A plan leaves alone every dataset that it doesn't name, except to rewrite a notice whose list it
   changes.
10. Whatever one colleague's umask is, and wherever their run stops, another with the same rights
    can carry on.
11. `publish` never makes a dataset of litter.
12. A refusal never calls a dataset's only copy a stranger's file.
13. Commands take turns, and none waits on another's reader.

## Other rules
- A path counts as published once it's in the register. A folder's link also exposes files that are
  added to its target later, but those paths aren't promises. They may stop working, or be given to
  another dataset.
- Nothing can be unpublished. A retired folder's name may take new files, but it can never become a
  file.
- Only regular files are datasets, hidden ones included, apart from litter. Other people's links and
  special files are left alone, and the audit lists them as unregistered without failing.
- An empty folder isn't published, and goes away if a link replaces the folder around it. So does
  one that holds only litter.
- If litter has replaced a link or a notice, the audit reports the paths that this breaks, and the
  next change mends them. But a file with such a name is rescued like any other if it's swapped out
  of the place that a dataset is leaving, since it may be an edition. After a crash, or in leftovers
  that were set aside, that can be so at any published path.
- A path has at most 1,024 bytes, so that any later link fits Linux's limit, and no ASCII control
  character. In a plan it has no slash at either end.
- Moving a folder to one that exists merges them. A dataset may move back to a path of its own.
- A plan names things by where they are at that line. A place that a dataset only passes through
  isn't published, but no other dataset may use it in the same plan.
- A plan is known by its exact bytes. A repeat is refused, also in a dry run, but the latest plan,
  with nothing published since, does nothing and succeeds. A refused plan or a dry run doesn't count
  as applied, and an interrupted one counts once any command finishes it. A plan may have no steps.
- A register from an earlier version records only its latest plan, if any. The others count as new.
- A folder keeps individual links if its contents moved into a folder above it, since one link would
  make an endless tree for anyone who mirrors it. So does one that something left earlier, since one
  link would send the earlier path through a second link, or nowhere.
- A notice stands at the dataset's own path, and moves with its folder. It gives the date in UTC,
  and the path that the dataset had at that line of the plan. The file itself is kept in
  oldpaths/withdrawn/, so any other hard link still shares it. Data that comes back needs a new
  path.
- A notice is UTF-8. A reason in another encoding is refused, and such a path is shown as in a URL.
- `replace` is refused where `withdraw` would be. In a folder, a dataset that was already withdrawn
  keeps the successors that it had. `refer` is refused unless every dataset that it names is
  withdrawn, and can't leave one without successors.
- Each NEW stands for the datasets there that aren't withdrawn once its line is done, and is refused
  if there are none. Files that are added to that folder later aren't successors.
- A list follows the reason with no blank line, and names each dataset once. It's in the order of
  the locations' own bytes, however they're shown.
- In the middle of a change, or after a crash, a notice may still have its earlier list, or name its
  new successors by the paths that they had before the plan.
- A notice is outdated if its dataset has successors, and it has the right text followed only by
  lines of a list that name published files. Any change rewrites it, though `apply` only prints
  `update` for the lists that its plan changes. A notice that's been edited in any other way is
  someone's file, and is in the way, unless it has one of litter's names.
- Every change also mends links and notices anywhere in the tree. It's refused while a dataset is
  missing, unless it withdraws that dataset, or while it would displace something unregistered that
  isn't litter.
- If a dataset's places have two different files, a refusal goes by their contents. Those places are
  its published paths, and the one in oldpaths/withdrawn/ that the change would put it away at.
  1. If the file that's where the dataset was has the published contents, the other is in the way.
  2. In an interrupted change, if only the one where it's going has them, the first is in the way.
  3. With no change pending, a second file that doesn't have them is in the way.
  4. Otherwise both are named, and neither is blamed.
- A file at a withdrawn dataset's path that has its contents is in the way, but is said to be
  perhaps its only copy. A file at any other path isn't compared with the dataset.
- A file or a link that's saved during a change, at a place that's being swapped out, is kept in
  oldpaths/rescued/, with a warning. At a published path, a link isn't kept, and nor is a file that
  has another name.
- A moved file keeps its owner, mode and times. A new folder takes the permissions and ACLs of
  the one that most of its datasets came from, not counting the top of the tree, or else of the
  nearest one above it. In a tie, the first by name wins.
- A notice is written with mode 644 and no ACL, whatever ACLs its folder has.
- A user who isn't in a folder's group may not be able to pass its permissions on to one that the
  program makes in it below oldpaths/. That one then gets their umask.
- A change is refused from inside leftovers that have to be set aside, as it is from a folder that
  it replaces, even if it's a mend or is being finished. A folder that's been removed counts as
  inside the one that held it. Other obstacles are reported first.
- A command that writes first finishes any interrupted change, and until then `audit`, `list`,
  `where` and a dry run refuse.
- Only the message about waiting for the lock is printed at once. So a command that's killed prints
  nothing else, not even a warning about a file that it has rescued.
- Finishing a change takes the rights to make it. Someone without them is told which folder or
  dataset stops them, and the site takes no other change until it's finished.
- A sticky folder that moves whole may leave leftovers that its mover can't clear away.
- Leftovers that a user may not clear away are renamed to oldpaths/staging.set-aside-N or
  exchange.set-aside-N, with a warning. The next change by someone who may clears them.
- An interrupted change can't be finished while one of its datasets is missing, and nothing can be
  withdrawn until it is. So put a file at that path first, even an empty one.
- If a site is copied without its hard links during a change, the change can't be finished until the
  copies that are said to be in the way are removed.
- A pending.json that would forget a path, or undo or reword a withdrawal, is never carried out, and
  nor is one from before the latest `replace` or `refer`. Every command refuses until it's removed.
  An old one that only undoes a revision or a move back is believed.
