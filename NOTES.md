# Notes

## Open questions about the spec
- Does every document on an NFSv4 drive "have an access list"? Linux reports one for each file
  there, even if it says no more than the mode. It's taken as one, to be safe, so those documents'
  results give group and others nothing.
- Is an I/O error on starting a converter (EIO or ESTALE) a fault of the machine? It's taken as one,
  by rule 15. So a converter on a broken drive fails each file that needs it, until it's left out
  with `--without`.

## Rules that must always hold
1. My document never goes through a converter that's declared to lose something that I require.
   Nor does an earlier result count as delivered if its note says that it lost such a thing.
2. The cheapest route is tried first. One that I allow is only passed over for a dearer one, or for
   "no route", if a failure on this file has ruled it out, as README.md describes.
3. I never get output from a chain in which any stage failed.
4. The first converter in a chain to fail is the one that's named, and not those it dragged down.
5. Every result comes with a note that lists everything that its route is declared to lose.
6. None of my files is overwritten, and a result is whole or absent.
7. No converter's result is larger than `--max-output`, or cut short to fit it.
8. No result, note or draft gives group or others a permission that its document doesn't, or any at
   all if the document has an access list.
9. No converter is given the path of my document itself, or an input file that's incomplete or has
   failed its check.
10. Nobody else can read a working file, and none outlasts a run that isn't killed.
11. Clearing up removes nothing else, even where a converter has left a link.
12. Passing over a file starts no converter, and changes neither its result nor its note.
13. A file that isn't passed over is handled exactly as it would be without `--resume`.
14. `Delivered earlier` never stands for a result that was made from other contents.
15. A fault of the machine never gives me a short result or a lossier route.

## Other rules
- What a converter loses counts only through `--keep`, and to break a tie. At equal cost, the route
  with fewer declared losses wins, and then the shorter one. A feature that two of its converters
  lose counts twice.
- The message that there's no route names the converters that I left out, and then each one that
  failed, once, in the order that they first failed.
- The opening with the most exact bytes identifies a file. If two formats tie, or none matches, the
  file needs `--from`. A format with no `begins` line, such as plain text, is never guessed.
- A file has to be a regular file. One that's already in the target format is checked and copied.
- A file fails if its disk keeps access lists but can't say whether it has one.
- A file that changes while it's being converted isn't delivered, even if only its permissions or
  links changed. An edit within one tick of the disk's clock from the last one can go unseen, and so
  can a link or a folder that's swapped just as a converter starts, and put back before it ends.
- A converter that fails on one file is still tried on the next, and one bad file doesn't stop the
  rest.
- A converter's time runs only while it's the earliest in its chain that's still running and isn't
  blocked by the next. One that's stopped gets up to 2 s between SIGTERM and SIGKILL, whatever
  input is waiting for it, and so do the processes that it started. That's cut to half a second at
  most if its output folder is over the limit, since it would go on filling the disk.
- A converter that passes `--max-output` is said to have done so however it then ends, unless its
  time had already run out or its output was already bad. What it writes to standard error isn't
  counted. The option's value has to fit in 63 bits.
- An output folder's files count by their stated size, even if they're sparse, and one with two
  names counts once. The folder is measured a few times a second and at the end, so a file that
  comes and goes in between isn't counted. Being over the limit comes before any other fault in it.
- The converter after one with `{out}` or `{outdir}` starts only once that output has passed its
  check, even if it reads standard input.
- A first converter with no `{in}` still gets my document itself as its standard input, open only
  for reading, even if it writes a file.
- A second Ctrl-C doesn't cut short the removal of working files. If that isn't over 10 s after the
  first, the run ends as if it had been killed.
- The ending of an output file's name is matched in its exact case. An output file is read even if
  its converter took away its read permission, unless it's a hard link to another file. Then my
  document fails.
- A converter that exits with 0 early doesn't excuse the ones before it, which still have to finish
  well.
- If this program runs out of disk, memory, processes or descriptors, the file fails. That's no
  reason to take a lossier route. Nor is a converter that fails to write its output file, if the
  disk is still full when it has ended and it wasn't over the limit.
- If a converter won't start with my document as its standard input, it's started once more with an
  empty pipe. If that works, it's stopped at once, and the file fails with nobody blamed.
- A converter that meets a fault of the machine in its own reading or writing is blamed like any
  other that fails, since only its exit code is known.
- If a converter's working files can't be removed, my document fails. If a killed run's can't, I'm
  told, and the run goes on. Another user's are left for that user's next run.
- If the result's name is taken, the file fails, unless `--resume` finds that it's done. So of two
  files with the same name, only the first is delivered to one folder. It fails too if another
  program takes the result's name or the note's during the run.
- `--resume` looks at each file when its turn comes, so one that's named twice is passed over the
  second time. A file isn't done if it or its note can't be read to the end. What a result lost is
  taken from its note, even if the drawer now declares other losses for those converters.
- `--resume` only reads, and syncs nothing. So if a run was killed just as a result appeared, a
  power cut soon afterward can still undo that result, and the next run converts the file again.
- `--without`, `--from`, `--timeout`, `--max-output` and a document's permissions bear on what a run
  converts, and not on whether an earlier result is done.
- A saved note is printed with whatever I've added to it, in whole lines that end in LF. Control
  characters other than tabs are shown as U+FFFD. Only its first `SHA-256 of the document:` line
  counts, and only that one isn't printed.
- A result's name has to be 9 bytes shorter than the disk allows, to leave room for its draft's.
- An interrupted run, or a failing disk, can leave a hidden `.NAME.partial`, and beside it a note
  with no result. These are the only files that a later run replaces, whoever last wrote them. Any
  other note is kept, and the file fails, so to convert a file again, remove its result and its
  note.
