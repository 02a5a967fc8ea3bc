# Notes

## Rules that must always hold
1. My document never goes through a converter that's declared to lose something that I require.
   Nor does an earlier result count as delivered if its note says that it lost such a thing.
2. The cheapest route is tried first. One that I allow is only passed over for a dearer one, or for
   "no route", if a converter's failure on this file has ruled it out, as README.md describes. A
   fault of the machine never does that.
3. I never get output from a chain in which any stage failed. The first converter in it to fail is
   the one that's named, and not those it dragged down.
4. Every result comes with a note that lists everything that its route is declared to lose.
5. A result is whole or absent. No fault of the machine cuts one short, and no converter's result is
   larger than `--max-output`, or cut short to fit it.
6. None of my files is overwritten, and clearing up removes only working files, even where a
   converter has left a link.
7. No result, note or draft gives group or others a permission that its document doesn't, or any at
   all if the document has an access list.
8. Nobody else can read a working file, and none outlasts a run that isn't killed.
9. No converter is given the path of my document itself, or an input file that's incomplete or has
   failed its check.
10. `Delivered earlier` never stands for a result that was made from other contents. Passing over a
    file starts no converter, and changes neither its result nor its note.

## Other rules
### Documents
- A file has to be a regular file. One that's already in the target format is checked and copied.
- The opening with the most exact bytes identifies a file. If two formats tie, or none matches, the
  file needs `--from`. A format with no `begins` line, such as plain text, is never guessed.
- An NFSv4 list is an access list, even if it says no more than the mode. A file fails if its disk
  keeps access lists but can't say whether it has one.
- A file that changes while it's being converted isn't delivered, even if only its permissions or
  links changed.
- One bad file doesn't stop the rest, and a converter that fails on one is still tried on the next.

### Routes
- What a converter loses counts only through `--keep`, and to break a tie. At equal cost, the route
  with fewer declared losses wins, and then the shorter one. A feature that two of its converters
  lose counts twice.
- The message that there's no route names the converters that I left out, and then each one that
  failed, once, in the order that they first failed.

### Converters
- A first converter with no `{in}` gets my document itself as its standard input, open only for
  reading, even if it writes a file. The converter after one with `{out}` or `{outdir}` starts only
  once that output has passed its check, even if it reads standard input.
- A converter that exits with 0 early doesn't excuse the ones before it, which still have to finish
  well.
- A converter's time runs only while it's the earliest in its chain that's still running and isn't
  blocked by the next.
- The 2 s that a stopped converter has to clean up end with SIGKILL. It gets them whatever input is
  waiting for it, and so do the processes that it started. They're cut to half a second at most if
  its output folder is over the limit, since it would go on filling the disk.
- A converter that passes `--max-output` is said to have done so however it then ends, and whatever
  else is wrong in its output folder, unless its time had already run out or its output was already
  bad. What it writes to standard error isn't counted. The option's value has to fit in 63 bits.
- An output folder's files count by their stated size, even if they're sparse, and one with two
  names counts once. The folder is measured a few times a second and at the end, so a file that
  comes and goes in between isn't counted.
- The ending of an output file's name is matched in its exact case. An output file is read even if
  its converter took away its read permission, unless it's a hard link to another file. Then my
  document fails.

### Faults of the machine
Besides those in README.md, each of these fails the file, with nobody blamed:
- This program runs out of memory, processes or descriptors.
- Starting a converter gives an I/O error (EIO or ESTALE). So a converter on a broken drive fails
  each file that needs it, until it's left out with `--without`.
- A converter won't start with a file as its standard input, but does when it's started once more
  with an empty pipe. It's then stopped at once.
- A converter fails to write its output file, wasn't over the limit, and the disk is still full when
  it has ended.

### The results folder
- If the result's name or the note's is taken, before the run or during it, the file fails, unless
  `--resume` finds that it's done. So of two files with the same name, only the first is delivered
  to one folder.
- An interrupted run, or a failing disk, can leave a hidden `.NAME.partial`, and beside it a note
  with no result. These are the only files that a later run replaces, whoever last wrote them.
- A result's name has to be 9 bytes shorter than the disk allows, to leave room for its draft's.
- A second Ctrl-C doesn't cut short the removal of working files. If that isn't over 10 s after the
  first, the run ends as if it had been killed.
- If a converter's working files can't be removed, my document fails. If a killed run's can't, I'm
  told, and the run goes on. Another user's are left for that user's next run.

### Picking up a batch
- `--resume` looks at each file when its turn comes, so one that's named twice is passed over the
  second time. A file isn't done if it or its note can't be read to the end.
- `--without`, `--from`, `--timeout`, `--max-output` and a document's permissions bear on what a run
  converts, and not on whether an earlier result is done.
- `--resume` only reads, and syncs nothing. So if a run was killed just as a result appeared, a
  power cut soon afterward can still undo that result, and the next run converts the file again.
- A saved note is printed with whatever I've added to it, in whole lines that end in LF. Control
  characters other than tabs are shown as U+FFFD. Only its first `SHA-256 of the document:` line
  counts, and only that one isn't printed.
