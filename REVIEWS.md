# Reviews

## 2027-01-07, of 75eb8a2
Four bugs were found, all with the built program and real converters.

**Tried, with no fault found.** Odd, long and non-UTF-8 names for documents, folders and output
files. Times from 1960 to 2400, and 1 ns apart. Bad options, and a pipe as the document or the
drawer. Converters that hang, stop, flood, leave helpers, ask for the terminal, or write 100,000
files or 3,000 nested folders. Ctrl-C, `nohup` and a suspended run. A kill at each `unlinkat`,
`mkdirat`, `renameat2` and `flock` of a run, and then `--resume`, which always gave the whole
result. Four runs into one folder, 60 runs side by side, and a results folder of 200,000 files.
**Not tried:** a second user, a full disk, a network drive and a power cut.

The cases below use this drawer, with `readable` short for `readable --drawer drawer --into out`:

```
format doc
  begins "DOC"
format txt
  is text
converter c
  from doc
  to txt
  cost 1
  loses nothing
  run cat
```

### Bugs, worst first
**1. `--resume` passes off one client's result as another's.** The folders are Müller and Möller,
named in Latin-1, as an old archive's may be.

```sh
mkdir $'M\xf6ller' $'M\xfcller'
echo DOC 1 > $'M\xf6ller'/a; echo DOC 2 > $'M\xfcller'/a
readable --resume M*ller/a
```

- Right: the second file fails with "it already exists", and the exit code is 1, as it is without
  `--resume`. The ticket and README.md say that `other/a` isn't done because `a` is.
- Seen: `Delivered earlier: out/a.txt` for the second file, and exit code 0. It was never converted,
  and that result has the first one's text.

**2. A document that's shared with one colleague gives a result that the whole group can read.**
Give a document mode 600, and an access list that lets one named user read it, as
`setfacl -m u:1234:r a` does. Its list is `user::rw- user:1234:r-- group::--- mask::r-- other::---`.
Run `readable a` with a umask of 022.

- Right: the group gets nothing, as rule 8 says, since the document gives it nothing. README.md says
  that the list isn't copied, which should only shut the colleague out.
- Seen: the result and the note have mode 640, no list, and the same group as the document.

**3. A document that's saved while its result is being put in place is delivered in its old form,
and `--resume` then calls it done.** Here `flock` stands for another run that's delivering.

```sh
echo DOC old > a; mkdir out
flock out sh -c 'sleep 2; echo DOC new > a; sleep 1' & sleep 1
readable a; readable --resume a
```

- Right: the first run fails, since NOTES.md says that a file that changes while it's being
  converted isn't delivered. Failing that, the second mustn't count the old text as done.
- Seen: `Delivered:`, and then `Delivered earlier:`, both with exit code 0. `out/a.txt` says
  `DOC old`. It also happened with no lock, for a document of 600 MB that was edited while
  `.a.txt.partial` was there.

**4. A converter that's stopped with input waiting for it gets no chance to clean up.** Declare a
format `mid`, and in place of `c`, chain `cat` (doc to mid) and this script (mid to txt). Convert a
document of 100 KB, with `--timeout 1s`, or send SIGINT after a second.

```sh
#!/bin/sh
touch scratch
trap 'rm scratch; exit 1' TERM
sleep 10 & wait
cat
```

- Right: `scratch` is removed. NOTES.md gives a stopped converter up to 2 s between SIGTERM and
  SIGKILL, and only cuts that short for a full output folder.
- Seen: it's killed at once, and `scratch` stays, as would any copy of the document that it had
  made. With a document of 60 KB, the trap runs.

### For the owner to decide
Each of these was seen, and is as the ticket, README.md or NOTES.md has it, or isn't ruled out.

- **`--resume` knows a document only by its name as typed, and its time.** Each of these gave
  `Delivered earlier` and exit code 0, with the wrong text or none:
  - Converting `claim` from inside folder A, and then another `claim` from inside B, into one folder.
  - Replacing the document with a different one that's dated earlier, as `mv` or `unzip` may.
  - Emptying the result.
- **A document that's dated in the future is never done,** so its batch can't exit with 0.
- **Correcting a converter's `loses` line doesn't reach earlier results.** With `--resume --keep` for
  that feature, they're still passed over, with `Lost: nothing`.
- **A converter that hides its own failure is believed.** `sh -c '(head -c 5; exit 1) | cat'`
  delivered 5 bytes, with `Lost: nothing`.
- **The document's group isn't copied.** A 640 document of one group gave a 640 result of another.
- **A first converter can change the document itself,** by writing to `/dev/stdin`. The file then
  fails, but the change stays.
- **A converter can be blamed because the next one is slow.** `bash -c 'cat > >(cat)'` before
  `sh -c 'sleep 3; cat'` "exited with part of its work still running" on a document of 500 KB, and a
  lossy route was taken. At 450 KB and 600 KB it worked.
- **Two runs of one batch at once fail on each other's results,** even with `--resume`. Of four runs
  on 300 files, each exited with 1, though every file was delivered.
- **A kill can leave an empty `tmp-…` file in the results folder.** It isn't hidden, no later run
  removes it, and neither README.md nor NOTES.md mentions it.
- **Replanning is slow in a very large drawer.** With a converter between every two formats, and all
  but the first step failing, one file took 1.4 s for 15 formats, 24 s for 30, and over 100 s for 45.
