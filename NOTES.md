# Notes

## Open questions
- **Can one dataset be split into several?** The spec speaks of splits, and of folders whose contents
  scatter. Here a dataset is one file, and it's folders that split.
- **Did a folder move whole if something had left it before?** One link for it would send the
  earlier path through a second link, or nowhere. Straight links win here, so such a folder keeps
  individual links.
- **May a retired folder's name be used again?** Here it may, for new files, since every path that
  was ever in it still reaches its own dataset. It can never become a file.

## Rules that must always hold
1. Every path that was ever published reaches its dataset or that dataset's withdrawal notice, even
   in the middle of a reorganization, and after a crash or a power cut.
2. A retired path is never given to an unrelated dataset.
3. A forwarding link points straight to the current location, so no path goes through two links.
4. A folder that moved whole leaves one link, until its contents scatter.
5. A reorganization never destroys a file, whether it's published, withdrawn or someone's draft.
6. A plan is carried out whole or not at all. A refused plan and a dry run change nothing.
7. The audit passes only if every historical path reaches what it should.
