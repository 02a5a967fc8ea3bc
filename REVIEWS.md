# Reviews

## 2027-01-07, of 75eb8a2
Four bugs were found, all with the built program and real converters.

**Tried, with no fault found.** Odd, long and non-UTF-8 names for documents, folders and output
files. Times from 1960 to 2400, and 1 ns apart. Bad options, and a pipe as the document or the
drawer. Converters that hang, stop, flood, leave helpers, ask for the terminal, or write 100,000
files or 3,000 nested folders. Ctrl-C, `nohup` and a suspended run. A kill at each `unlinkat`,
`mkdirat`, `renameat2` and `flock` of a run, and then `--resume`, which always gave the whole
result. Four runs into one folder, 60 runs side by side, and a results folder of 200,000 files.
**Not tried:** a second user, a full disk, a network drive and a power cut.

The cases below use this drawer, with `readable` short for `readable --drawer drawer --into out`:

```
format doc
  begins "DOC"
format txt
  is text
converter c
  from doc
  to txt
  cost 1
  loses nothing
  run cat
```

### Bugs, worst first
**1. `--resume` passes off one client's result as another's.** The folders are Müller and Möller,
named in Latin-1, as an old archive's may be.

```sh
mkdir $'M\xf6ller' $'M\xfcller'
echo DOC 1 > $'M\xf6ller'/a; echo DOC 2 > $'M\xfcller'/a
readable --resume M*ller/a
```

- Right: the second file fails with "it already exists", and the exit code is 1, as it is without
  `--resume`. The ticket and README.md say that `other/a` isn't done because `a` is.
- Seen: `Delivered earlier: out/a.txt` for the second file, and exit code 0. It was never converted,
  and that result has the first one's text.

**2. A document that's shared with one colleague gives a result that the whole group can read.**
Give a document mode 600, and an access list that lets one named user read it, as
`setfacl -m u:1234:r a` does. Its list is `user::rw- user:1234:r-- group::--- mask::r-- other::---`.
Run `readable a` with a umask of 022.

- Right: the group gets nothing, as rule 8 says, since the document gives it nothing. README.md says
  that the list isn't copied, which should only shut the colleague out.
- Seen: the result and the note have mode 640, no list, and the same group as the document.

**3. A document that's saved while its result is being put in place is delivered in its old form,
and `--resume` then calls it done.** Here `flock` stands for another run that's delivering.

```sh
echo DOC old > a; mkdir out
flock out sh -c 'sleep 2; echo DOC new > a; sleep 1' & sleep 1
readable a; readable --resume a
```

- Right: the first run fails, since NOTES.md says that a file that changes while it's being
  converted isn't delivered. Failing that, the second mustn't count the old text as done.
- Seen: `Delivered:`, and then `Delivered earlier:`, both with exit code 0. `out/a.txt` says
  `DOC old`. It also happened with no lock, for a document of 600 MB that was edited while
  `.a.txt.partial` was there.

**4. A converter that's stopped with input waiting for it gets no chance to clean up.** Declare a
format `mid`, and in place of `c`, chain `cat` (doc to mid) and this script (mid to txt). Convert a
document of 100 KB, with `--timeout 1s`, or send SIGINT after a second.

```sh
#!/bin/sh
touch scratch
trap 'rm scratch; exit 1' TERM
sleep 10 & wait
cat
```

- Right: `scratch` is removed. NOTES.md gives a stopped converter up to 2 s between SIGTERM and
  SIGKILL, and only cuts that short for a full output folder.
- Seen: it's killed at once, and `scratch` stays, as would any copy of the document that it had
  made. With a document of 60 KB, the trap runs.

### For the owner to decide
Each of these was seen, and is as the ticket, README.md or NOTES.md has it, or isn't ruled out.

- **`--resume` knows a document only by its name as typed, and its time.** Each of these gave
  `Delivered earlier` and exit code 0, with the wrong text or none:
  - Converting `claim` from inside folder A, and then another `claim` from inside B, into one folder.
  - Replacing the document with a different one that's dated earlier, as `mv` or `unzip` may.
  - Emptying the result.
- **A document that's dated in the future is never done,** so its batch can't exit with 0.
- **Correcting a converter's `loses` line doesn't reach earlier results.** With `--resume --keep` for
  that feature, they're still passed over, with `Lost: nothing`.
- **A converter that hides its own failure is believed.** `sh -c '(head -c 5; exit 1) | cat'`
  delivered 5 bytes, with `Lost: nothing`.
- **The document's group isn't copied.** A 640 document of one group gave a 640 result of another.
- **A first converter can change the document itself,** by writing to `/dev/stdin`. The file then
  fails, but the change stays.
- **A converter can be blamed because the next one is slow.** `bash -c 'cat > >(cat)'` before
  `sh -c 'sleep 3; cat'` "exited with part of its work still running" on a document of 500 KB, and a
  lossy route was taken. At 450 KB and 600 KB it worked.
- **Two runs of one batch at once fail on each other's results,** even with `--resume`. Of four runs
  on 300 files, each exited with 1, though every file was delivered.
- **A kill can leave an empty `tmp-…` file in the results folder.** It isn't hidden, no later run
  removes it, and neither README.md nor NOTES.md mentions it.
- **Replanning is slow in a very large drawer.** With a converter between every two formats, and all
  but the first step failing, one file took 1.4 s for 15 formats, 24 s for 30, and over 100 s for 45.

## 2027-01-07, second review, of 702152c
The code is as it was for the review above, whose findings aren't repeated. Three more bugs were
found, with the built program and real converters. Bugs 1 and 3 were only seen by making one system
call fail with strace, and not on a machine that was really short of memory or had a bad disk.

**Tried, with no fault found.** 3,000 random drawers that mix pipes, `{in}`, `{out}` and `{outdir}`,
checked against a separate model for each route, tie, blame, `Lost:` line and byte of the result. A
document of 2.85 GB, and 3,000 files with 40 descriptors, each in 15 MB of memory. A converter that
takes 11 minutes, with and without a longer `--timeout`. Slow readers, helpers in another process
group, and launchers that exit before their input is read. Links as the document and the results
folder, `--into .`, `/dev/stdin` as the document, and the program as its own converter. Closed or
full standard streams, an ignored SIGCHLD, every `ulimit -n` from 4 to 32, and the program replaced
during a run. Working files with their permissions taken away, in a run without root's rights.

A four-stage chain was also run about 850 times, each with one system call made to fail. That
included a full disk at each write, which never gave a short result. It found bugs 1 and 3.
**Not tried:** a second user, a disk that's really full, a network drive and a power cut.

The cases use the drawer and the short `readable` of the review above, with this added:

```
feature caps
converter lossy
  from doc
  to txt
  cost 9
  loses caps
  run tr A-Z a-z
```

### Bugs, worst first
**1. If a write to the next converter fails for want of memory, a cut-off result is delivered as
whole.** Declare a format `mid`, and in place of `c`, chain `cat` (doc to mid) and `cat` (mid to
txt). Only the program's own second write fails, and neither converter sees an error.

```sh
{ echo DOC; seq 30000; } > a
strace -o trace -e inject=write:error=ENOMEM:when=2 readable a
```

- Right: the file fails. NOTES.md says so of running out of memory, and rule 6 says that a result is
  whole or absent.
- Seen, five times out of five: `out/a.txt` has 65,536 of the 168,898 bytes, with `Lost: nothing`,
  no warning and exit code 0. `--resume` then calls it done. An EIO at the last read of a
  converter's output also gave a short result.

**2. If the results folder is renamed during a conversion, the result is said to be where it
isn't.** Give `c` the command `sh -c 'sleep 2; cat'`.

```sh
echo DOC Hello > a
(sleep 1; mv out monday) & readable a
```

- Right: the result is at the path that's printed, or the file fails. What a run prints is kept as
  the record of the batch.
- Seen: `Delivered: out/a.txt` and exit code 0, but there's no `out`. The result is in `monday`.
- With `sh -c 'sleep 2; cat "$1"' sh {in}`, and `mkdir out` after the `mv`, `c` is also blamed for
  losing its input file. The lossy result goes into `monday`, and `out` stays empty.

**3. A fault of the machine is blamed on a healthy converter, and the lossy route is taken.** Here
the sixth open of the document fails once, as it might on a network drive.

```sh
echo DOC Hello > a
strace -o trace -P a -e inject=openat2:error=EIO:when=6 readable a
```

- Right: the file fails, as it does when the first open fails. Nothing is wrong with `c`, so rule 2
  doesn't let a dearer route be taken.
- Seen: `c failed: it couldn't start: the system reported an error`, and then `doc hello` is
  delivered, with `Lost: caps` and exit code 0.
- An ENOMEM when the program reads a converter's output does the same, which NOTES.md rules out in
  so many words. The converter is said to have been "killed by signal 13", or to have "exited with
  part of its work still running".

### For the owner to decide
Each of these was seen, and is as README.md or NOTES.md has it, or isn't ruled out.

- **A document that's private only by its folder gives a result that anyone can read.** A 644 file
  in a 700 folder gave a 644 result in a new 755 folder.
- **Some mistakes in the setup send every file down the lossy route, with exit code 0.** The note
  does name the failure.
  - `run cat # plain` passes `#` and `plain` as arguments, though commands are "quoted as in a
    shell".
  - A drawer that's reached through a link looks for `./script` beside the link.
- **A converter that meets a full disk elsewhere is blamed,** as for its own temporary files.
  `tee /dev/full` led to the lossy route. README.md says that a full disk isn't a converter's
  failure, while NOTES.md says that only of its output file.
- **A slow results disk counts against the converter's time.** With 0.1 s added to each write and
  `--timeout 2s`, `cat` "ran out of time" on 2.7 MB.
- **`--max-output` doesn't protect the disk in two cases.** With a limit of 1,000 bytes, a converter
  wrote 200 MB beside `{in}` and went well. Another wrote 200 MB to `{out}` while the run was
  suspended, and only failed once it was resumed.
- **A route that works can be given up.** After three converters that each cut the document short,
  the last step was left out, and the file had "no route", though a fourth would have fed it well.
- **A converter that isn't installed is only reported when those before it have finished,** and they
  then run again. One step of 3 s, before three missing converters and a good one, took 12 s.
- **A helper that's still running 2 s after its converter exits is killed with no SIGTERM,** so its
  temporary files stay. Helpers of a converter that's stopped did get to clean up.
- **Whoever holds a lock on the results folder holds up the run,** whatever `--timeout` says.
  `flock out readable a`, as one might write for cron, waits for itself. It says so after 10 s.
- **Results can be converted again as documents.** A second `--resume --from doc --into d d/*` made
  `a.txt.txt` and `a.txt.note.txt`.
- **A full standard output gives exit code 101,** which README.md doesn't list. The files were
  delivered.
