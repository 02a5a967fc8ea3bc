#!/bin/sh
# Checks all that the built program, $PROGRAM, prints for a plan, and for the options that choose a
# route. It starts in an empty folder.
. "$(dirname "$0")/helpers.sh"

cat > drawer <<'END'
feature pages
feature changes
format zip
  begins "PK"
format odt
  begins "PK" ?? ?? "odt"
format doc
  begins "OLE"
format xls
  begins "OLE"
format html
  begins 3c "html"
  begins "<HTML"
format txt
  is text
END
converter unzip zip txt 5 'pages changes' false
converter direct odt txt 2 pages false
converter export odt html 1 nothing false
converter strip html txt 1 nothing false
into=

case='a plan goes by the most exact opening, and a tie by the losses'
echo 'PK12odt A widget.' > claim
echo 'PK12ods A table.' > bundle
expect_run 0 --plan claim bundle <<'END'
File: claim
Route: odt to txt, at a cost of 2
  1. export (odt to html) loses nothing
  2. strip (html to txt) loses nothing
Lost: nothing

File: bundle
Route: zip to txt, at a cost of 5
  1. unzip (zip to txt) loses pages, changes
Lost: pages, changes

END

case="a plan goes on past the files that can't be identified"
echo 'OLE A memo.' > memo
echo 'Dear Sirs' > letter
echo '<HTML>A widget.' > page
expect_run 1 --plan memo letter gone page <<'END'
File: page
Route: html to txt, at a cost of 1
  1. strip (html to txt) loses nothing
Lost: nothing

END
expect_text stderr 'it could be doc or xls'

# Begins a case that converts, with a drawer that has no converters yet.
begin() {
  case=$1 into=out
  rm -rf out
  echo 'WP A widget.' > doc
  printf 'feature pages\nfeature changes\nformat wp\nbegins "WP"\n' > drawer
  printf 'format html\nbegins "<html>"\nformat txt\nis text\n' >> drawer
}

begin '--keep and --without each rule out a cheaper route'
converter quick wp txt 1 pages cat
converter old wp txt 2 nothing cat
converter up wp html 1 changes "sed 's/^WP/<html>/'"
converter strip html txt 2 changes "sed 's/<[^>]*>//g'"
expect_run 0 --keep pages --without old doc <<'END'
File: doc
Route: wp to txt, at a cost of 3
  1. up (wp to html) loses changes
  2. strip (html to txt) loses changes
Lost: changes
Required: pages
Left out: old
Delivered: out/doc.txt

END

case='--keep takes only a whole name'
expect_run 2 --keep page doc < /dev/null
expect_text stderr 'no feature called'

case='--from can leave only a copy to make, which is checked but has no limit'
printf '\f\f\n' > scan
expect_run 1 --from txt --max-output 1 scan letter <<'END'
File: letter
Route: txt to txt, at a cost of 0
Lost: nothing
Delivered: out/letter.txt

END
expect_text stderr 'is blank'

begin '--to names the format that the output has to fit, and its extension'
converter liar wp html 1 nothing 'echo usage: liar FILE'
converter grumbler wp html 2 nothing "sh -c 'echo reading >&2; echo bad table >&2; exit 3'"
converter up wp html 3 changes "sed 's/^WP/<html>/'"
expect_run 0 --to html doc <<'END'
File: doc
Route: wp to html, at a cost of 3
  1. up (wp to html) loses changes
Lost: changes
Planned around: liar failed: its output has the wrong opening bytes
Planned around: grumbler failed: it exited with code 3, and said: bad table
Delivered: out/doc.html

END
