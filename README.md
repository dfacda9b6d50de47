# oldpaths

Reorganizes a published data tree on Linux, and keeps every path that was ever published working.
Old paths become symbolic links that point straight to the current location, and a withdrawn
dataset is replaced by a notice.

Build it with `stet build`, and install tmp/main as `oldpaths`.

## Using it
A site is a folder. Serve its `public/`, with a web server that follows symbolic links. The register
and the withdrawn files are beside that, in `oldpaths/`. Back the two up together, keeping links as
links. They have to be on one case-sensitive file system that has hard links and can swap two
names, such as ext4. NFS can't.

```sh
oldpaths init site
mkdir -p site/public/health/vets
echo 'week,cases' > site/public/health/flu.csv
echo 'farm,cows' > site/public/health/vets/herds.csv
oldpaths publish site

echo 'move health welfare/health' > 2027.plan
oldpaths apply site 2027.plan             # leaves one link, health -> welfare/health

cat > 2028.plan <<'END'
move welfare/health/vets farming          # a folder or a file, and its whole new path
withdraw welfare/health/flu.csv "It named patients."
END
oldpaths apply site 2028.plan --dry-run
oldpaths apply site 2028.plan             # expands that link, since the contents have scattered

cat site/public/health/vets/herds.csv     # the data
cat site/public/health/flu.csv            # the notice
oldpaths list site health
oldpaths audit site
```

| Command | What it does |
|-|-|
| `init SITE` | Starts a register. `public/` may already hold a tree. |
| `publish SITE` | Registers each new file in the tree as a dataset. |
| `revise SITE PATH` | Accepts new editions of the datasets at or below PATH, after you've changed them in place. |
| `apply SITE PLAN` | Carries out a plan, whole or not at all. Its words are quoted as in a shell. |
| `audit SITE` | Follows every historical path, and checks its link and the contents that it reaches. |
| `repair SITE` | Finishes an interrupted change, and restores links and notices. |
| `list SITE [PATH]` | Prints each path, its first date, its status and its dataset's location, between tabs. |

The exit code is 1 for a refusal or a failed audit, 2 for a wrong command line, and 3 if a file
couldn't be read or written. After a crash, run the same command again. NOTES.md has the finer rules.

With 200,000 datasets, a plan took from 4 seconds for one file to 31 for all of them, and up to
470 MB. An audit of their 600,000 paths took 17 seconds, with tiny files. It reads every dataset once.

## How sure it is
**Proved:**
- The register never forgets a path, gives one to another dataset, or undoes a withdrawal, and a
  dataset's location is always one of its own paths. Every change that a command commits keeps all
  the paths of the register that it began with.
- A folder is only chosen for a single link if that link takes every path ever published in it
  exactly to its own dataset's location. That such folders are found, and that the links on the
  disk match, is only tested.
- A dry run and an audit write no files.

**Checked on every run:** a register that's read obeys its rules, an interrupted change keeps the
register's paths, and a file that's swapped out of the tree is only deleted if it has another name
or is a notice.

**Only tested:**
- Every old path reaches its dataset or notice through at most one link, and a folder that moved
  whole has one link. Generated histories are compared with a plain model.
- Old paths work at each step of a change, and after a kill, a power cut or a disk fault, and the
  plan is then applied whole or not at all. Commands that run at once take turns. These run on a
  simulated disk, and one kill on a real one.
- A file that someone saves during a change isn't lost.
- The audit finds missing, bent and chained links, changed contents and missing notices.

The program can't stop someone from overwriting a dataset by hand. The audit reports that.
