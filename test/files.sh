#!/bin/sh
# Runs the built program, $PROGRAM, with real converters that work on files. It starts in an empty
# folder.
. "$(dirname "$0")/helpers.sh"

# Begins a case in a folder of its own, with a drawer that has no converters yet.
begin() {
  case=$1 into=out
  cd "$(mktemp -d "$top/case.XXXXXX")"
  printf 'WP\nA widget.\n' > doc
  cat > drawer <<'END'
feature pages
format txt
  is text
format wp
  begins "WP"
format html
  begins "<html>"
END
}

top=$PWD

# Checks that it converts doc, and prints just what's on standard input.
expect_converted() {
  expect_run 0 doc "$@"
  [ "$(cat "$into/doc.txt")" = "${result:-A widget.}" ] || die 'the result is wrong'
  [ "$(cat doc)" = "$(printf 'WP\nA widget.')" ] || die 'the document was changed'
}

# Checks how a lone converter fails.
expect_fault() {
  fault=$1
  shift
  expect_exit 1 doc "$@"
  grep -qxF "readable: doc: only failed: $fault" stderr || die "expected '$fault'"
}

begin "an input file has its format's extension, and standard input is empty"
echo '  extension htm' >> drawer
converter up wp html 1 nothing "sed 's/^WP/<html>/'"
converter strip html txt 2 pages 'sh strip.sh {in}'
cat > strip.sh <<'END'
case $1 in /*/input.htm) ;; *) exit 3 ;; esac
[ -f "$1" ] || exit 4
[ -z "$(cat)" ] || exit 5
grep widget "$1"
END
expect_converted <<'END'
File: doc
Route: wp to txt, at a cost of 3
  1. up (wp to html) loses nothing
  2. strip (html to txt) loses pages
Lost: pages
Delivered: out/doc.txt

END

begin "a path isn't split or searched, and other braces are left alone"
into='Smith v Jones {out}'
printf 'format clean\n  begins "<html>"\n' >> drawer
converter up wp html 1 nothing 'sh up.sh "{out}"'
converter copy html clean 1 nothing 'dd if={in} of={out}'
converter strip clean txt 1 nothing "awk '/widget/ {print}'"
cat > up.sh <<'END'
echo Converting...
case $1 in /*/output.html) ;; *) exit 3 ;; esac
[ ! -e "$1" ] || exit 4
sed "s/^WP/<html>/" > "$1"
END
expect_converted <<'END'
File: doc
Route: wp to txt, at a cost of 3
  1. up (wp to html) loses nothing
  2. copy (html to clean) loses nothing
  3. strip (clean to txt) loses nothing
Lost: nothing
Delivered: Smith v Jones {out}/doc.txt

END

# A results folder may have any name, and be reached through a link.
mkdir "$(printf -- './-caf\351')"
ln -s -- "$(printf -- '-caf\351')" link
into=link
expect_exit 0 doc

begin 'each way to get an output file wrong'
converter chatty wp txt 1 nothing 'echo Wrote {out}'
converter split wp txt 2 nothing \
  "sh -c 'echo one > \"\$1/1.txt\"; echo two > \"\$1/2.txt\"' sh {outdir}"
converter linker wp txt 3 nothing 'ln -s {in} {out}'
converter hollow wp txt 4 nothing 'touch {out}'
converter quitter wp txt 5 nothing "sh -c 'exit 7' sh {out}"
converter office wp txt 6 pages \
  "sh -c 'tail -n +2 \"\$1\" > \"\$2/input.txt\"; echo picture > \"\$2/figure.png\"' sh {in} {outdir}"
expect_converted <<'END'
File: doc
Route: wp to txt, at a cost of 6
  1. office (wp to txt) loses pages
Lost: pages
Planned around: chatty failed: it wrote no output file
Planned around: split failed: it wrote 2 output files
Planned around: linker failed: its output isn't a regular file
Planned around: hollow failed: its output is empty
Planned around: quitter failed: it exited with code 7
Delivered: out/doc.txt

END

begin 'a converter may change or remove its copy'
converter spoil wp txt 1 nothing "sh -c 'echo junk > \"\$1\"; exit 1' sh {in}"
converter move wp txt 2 nothing "sh -c 'grep -q widget \"\$1\" && mv \"\$1\" \"\$2\"' sh {in} {out}"
(result=$(cat doc) && expect_converted) <<'END'
File: doc
Route: wp to txt, at a cost of 2
  1. move (wp to txt) loses nothing
Lost: nothing
Planned around: spoil failed: it exited with code 1
Delivered: out/doc.txt

END

begin "a converter with an input file isn't started after a late failure"
converter late wp html 1 nothing "sh -c 'sed \"s/^WP/<html>/\"; sleep 1; exit 3'"
converter strip html txt 1 nothing "sh -c 'touch started; tail -n +2 \"\$1\"' sh {in}"
converter plain wp txt 9 pages "sh -c 'test ! -e started && tail -n +2'"
expect_converted <<'END'
File: doc
Route: wp to txt, at a cost of 9
  1. plain (wp to txt) loses pages
Lost: pages
Planned around: late failed: it exited with code 3
Delivered: out/doc.txt

END

begin 'the limit is on all of the output folder, and not on standard output'
converter loop wp txt 1 nothing "sh -c 'echo 12345678901 > \"\$1\"; exec sleep 60' sh {out}"
converter heavy wp txt 2 nothing \
  "sh -c 'echo 12345 > \"\$1/a.txt\"; mkdir \"\$1/art\"; echo 1234 > \"\$1/art/b.png\"' sh {outdir}"
converter exact wp txt 3 nothing \
  "sh -c 'echo Converting a long document; tail -n +2 \"\$1\" > \"\$2\"' sh {in} {out}"
expect_converted --max-output 10 <<'END'
File: doc
Route: wp to txt, at a cost of 3
  1. exact (wp to txt) loses nothing
Lost: nothing
Planned around: loop failed: its output was over the limit of 10 bytes
Planned around: heavy failed: its output was over the limit of 10 bytes
Delivered: out/doc.txt

END

begin "an attempt's files are gone before the next, but not what they link to"
converter messy wp txt 1 nothing 'sh messy.sh {outdir}'
converter after wp txt 2 nothing 'sh after.sh'
mkdir mine
echo 'Dear Sirs' > mine/letter
cat > messy.sh <<'END'
mkdir "$1/cache"
echo secret > "$1/cache/page"
chmod 500 "$1/cache"
ln -s "$PWD/mine" "$1/link"
echo "$1/cache" > seen
exit 1
END
cat > after.sh <<'END'
[ -s seen ] || exit 3
[ ! -e "$(cat seen)" ] || exit 4
[ -f mine/letter ] || exit 5
tail -n +2
END
expect_converted <<'END'
File: doc
Route: wp to txt, at a cost of 2
  1. after (wp to txt) loses nothing
Lost: nothing
Planned around: messy failed: it exited with code 1
Delivered: out/doc.txt

END

begin 'two kinds of output are a mistake in the drawer'
converter both wp txt 1 nothing 'convert {in} {out} {outdir}'
expect_exit 2 doc
[ ! -s stdout ] && grep -q 'drawer:13:' stderr || die 'the line was not named'

# Begins a case whose one converter runs this script, with its input as $1 and its folder as $2.
lone() {
  begin "$1"
  converter only wp txt 1 nothing 'sh only.sh {in} {outdir}'
  printf '%s\n' "$2" > only.sh
}

lone "a named pipe isn't waited for" 'mkfifo "$2/a.txt"'
expect_fault "its output isn't a regular file"

lone 'a link in place of the folder is not followed' 'rmdir "$2"; ln -s "$PWD/mine" "$2"'
mkdir mine
echo 'Dear Sirs' > mine/letter.txt
expect_fault 'it wrote no output file'
[ -s mine/letter.txt ] || die 'my file was removed'

lone 'work that ends within 2 s is waited for' '(sleep 0.5; tail -n +2 "$1" > "$2/a.txt") &'
expect_exit 0 doc

lone "work that's left running is the fault, and not the missing file" 'sleep 60 > /dev/null 2>&1 &'
expect_fault 'it exited with part of its work still running'

lone 'an output file is checked to its end' '{ seq 100000; printf "\247"; } > "$2/a.txt"'
expect_fault "its output isn't UTF-8 text"

for ending in wait 'exit 0'; do
  lone "a runaway that ignores SIGTERM is stopped in about a second: $ending" \
    'trap "" TERM; (seq 100 > "$2/a.txt"; sleep 1.8; touch survived) & '"$ending"
  expect_fault 'its output was over the limit of 10 bytes' --max-output 10
  [ ! -e survived ] || die 'it ran on'
done

lone 'files that come and go are no failure' 'for n in $(seq 300); do
  mkdir -p "$2/a/b"; echo 123 > "$2/a/b/c"; mv "$2/a" "$2/z"; rm -r "$2"; mkdir "$2"
done; echo done > "$2/a.txt"'
expect_exit 0 doc --max-output 5

lone 'a converter that opens up its folders is still inside a private one' \
  'chmod -R a+rwx "${1%/*}" "$2"; stat -c %a "$2/.." > "$2/a.txt"'
(umask 0 && expect_exit 0 doc)
[ "$(cat out/doc.txt)" = 700 ] || die 'the working folder was open'

begin 'an output that is a hard link to the document gives the next converter no way to it'
echo 'format twin' >> drawer
converter link wp twin 1 nothing 'ln doc {out}'
converter spoil twin txt 1 nothing "sh -c 'echo junk | tee \"\$1\"' sh {in}"
expect_exit 1 doc  # Its count of links has changed.
grep -q widget doc || die 'the document was changed'

# Starts a run of doc, whose converter gives its input's path in `seen` and waits for `go`.
start_waiting_run() {
  lone "$1" 'grep -q widget "$1" && echo "$1" > seen && until [ -e go ]; do sleep 0.1; done
    tail -n +2 "$1" > "$2/a.txt"'
  printf 'WP\nA gadget.\n' > other
  "$PROGRAM" --drawer drawer --into out --timeout 1m doc > stdout 2> stderr &
  wait_until '[ -s seen ]'
}

start_waiting_run "another run leaves the files of one that's still going"
"$PROGRAM" --drawer drawer --into out other > /dev/null || die 'the second run failed'
touch go
wait $! || die 'the first run failed'
expect_no_working_files

start_waiting_run 'the next run removes what a kill leaves, but a plan does not'
kill -KILL $!
wait $! 2> /dev/null || :
"$PROGRAM" --drawer drawer --plan other > /dev/null
[ -f "$(cat seen)" ] || die 'nothing was left'
expect_exit 0 other --from txt

for signal in TERM HUP; do
  start_waiting_run "SIG$signal leaves nothing"
  kill -"$signal" $!
  if wait $! 2> /dev/null; then die 'it reported success'; fi
  expect_no_working_files
done
