#!/bin/sh
# Checks which routes the built program, $PROGRAM, tries after real converters fail, and all that it
# prints. It starts in an empty folder.
. "$(dirname "$0")/helpers.sh"

# Begins a case, with a drawer that has no converters yet.
begin() {
  case=$1
  rm -rf out
  printf 'WP\nA widget.</html>\n' > doc
  cat > drawer <<'END'
feature pages
format wp
  begins "WP"
format html
  begins "<html>"
format clean
  is text
format txt
  is text
END
}

cut_short="sed 's/^WP/<html>/;2,\$d'"
whole="sed 's/^WP/<html>/'"
strip_if_whole="sh -c 'grep \"</html>\" | sed \"s/<[^>]*>//g\" | grep .'"

begin 'a converter gets another try after a different one'
converter sloppy wp html 1 nothing "$cut_short"
converter careful wp html 2 nothing "$whole"
converter strip html txt 1 nothing "$strip_if_whole"
expect_run 0 doc <<'END'
File: doc
Route: wp to txt, at a cost of 3
  1. careful (wp to html) loses nothing
  2. strip (html to txt) loses nothing
Lost: nothing
Planned around: strip failed after sloppy: it exited with code 1
Delivered: out/doc.txt

END
expect_stderr <<'END'
readable: doc: strip failed after sloppy: it exited with code 1
END
[ "$(cat out/doc.txt)" = 'A widget.' ] || die 'the result is wrong'

begin 'the cause is two converters back'
converter sloppy wp html 1 nothing "$cut_short"
converter careful wp html 2 nothing "$whole"
converter tidy html clean 1 nothing cat
converter strip clean txt 1 nothing "$strip_if_whole"
converter plain wp txt 9 pages 'tail -n +2'
expect_run 0 doc <<'END'
File: doc
Route: wp to txt, at a cost of 4
  1. careful (wp to html) loses nothing
  2. tidy (html to clean) loses nothing
  3. strip (clean to txt) loses nothing
Lost: nothing
Planned around: strip failed after sloppy, tidy: it exited with code 1
Delivered: out/doc.txt

END

begin 'a converter is left out once it has failed three times'
converter one wp html 1 nothing "$cut_short"
converter two wp html 2 nothing "$cut_short"
converter three wp html 3 nothing "$cut_short"
converter careful wp html 4 nothing "$whole"
converter strip html txt 1 nothing "$strip_if_whole"
converter plain wp txt 9 pages 'tail -n +2'
expect_run 0 doc <<'END'
File: doc
Route: wp to txt, at a cost of 9
  1. plain (wp to txt) loses pages
Lost: pages
Planned around: strip failed after one: it exited with code 1
Planned around: strip failed after two: it exited with code 1
Planned around: strip failed after three: it exited with code 1
Delivered: out/doc.txt

END

begin "a converter that can't start or runs out of time is left out at once"
converter sloppy wp html 1 nothing "$cut_short"
converter careful wp html 2 nothing "$whole"
converter gone html txt 1 nothing ./absent
converter stuck html txt 3 nothing 'sleep 30'
converter plain wp txt 9 pages 'tail -n +2'
expect_run 0 --timeout 1s doc <<'END'
File: doc
Route: wp to txt, at a cost of 9
  1. plain (wp to txt) loses pages
Lost: pages
Planned around: gone failed after sloppy: it couldn't start: no such file or folder
Planned around: stuck failed after sloppy: it ran out of time
Delivered: out/doc.txt

END

begin "another try doesn't lose what's required, or pass through a format twice"
converter sloppy wp html 1 nothing "$cut_short"
converter lossy wp html 2 pages "$whole"
converter repair html html 0 nothing "sed '\$s,\$,x</html>,'"
converter strip html txt 1 nothing "$strip_if_whole"
expect_run 1 --keep pages doc < /dev/null
expect_stderr <<'END'
readable: doc: strip failed after sloppy: it exited with code 1
readable: doc: no route from wp to txt without strip keeps all that you require (the cheapest would lose pages)
END

begin 'a converter never stops writing'
converter loop wp html 1 nothing "yes '<html>page</html>'"
converter careful wp html 2 nothing "$whole"
converter strip html txt 1 nothing "sed 's/<[^>]*>//g'"
converter plain wp txt 9 pages 'tail -n +2'
expect_run 0 --max-output 1000 doc <<'END'
File: doc
Route: wp to txt, at a cost of 3
  1. careful (wp to html) loses nothing
  2. strip (html to txt) loses nothing
Lost: nothing
Planned around: loop failed: its output was over the limit of 1000 bytes
Delivered: out/doc.txt

END

begin 'exactly the limit is fine'
converter whole wp txt 1 nothing cat
converter plain wp txt 9 pages 'tail -n +2'
printf 'WP\nwidget\n' > ten
printf 'WP\nwidgets\n' > eleven
expect_run 0 --max-output 10 ten eleven <<'END'
File: ten
Route: wp to txt, at a cost of 1
  1. whole (wp to txt) loses nothing
Lost: nothing
Delivered: out/ten.txt

File: eleven
Route: wp to txt, at a cost of 9
  1. plain (wp to txt) loses pages
Lost: pages
Planned around: whole failed: its output was over the limit of 10 bytes
Delivered: out/eleven.txt

END
cmp ten out/ten.txt || die 'the result is wrong'
