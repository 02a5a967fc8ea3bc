#!/bin/sh
# Checks that the built program, $PROGRAM, goes by a document's contents when it's given --resume.
# It starts in an empty folder.
. "$(dirname "$0")/helpers.sh"

drawer=$PWD/drawer into=$PWD/out

printf 'format doc\nbegins "DOC"\nformat txt\nis text\n' > drawer
converter plain doc txt 1 nothing cat

begin() {
  case=$1
  rm -rf out
}

expect_not_done() {
  expect_run 1 --resume "$1" < /dev/null
  expect_text stderr 'it already exists'
}

# Takes the words before the result's path, and any line that was added to the note of `a`.
expect_record() {
  {
    printf 'File: a\nRoute: doc to txt, at a cost of 1\n  1. plain (doc to txt) loses nothing\n'
    printf 'Lost: nothing\n%b%s: %s/a.txt\n\n' "${2:-}" "$1" "$into"
  } | expect_stdout
}

deliver_a() {
  echo 'DOC claim 1' > a
  expect_exit 0 a
  expect_record Delivered
}

begin "two clients' claims are equally old, and each is converted from inside its folder"
mkdir smith jones
echo 'DOC smith' > smith/claim
echo 'DOC jones' > jones/claim
touch -t 200101010000 smith/claim jones/claim
(cd smith && expect_exit 0 claim)
(cd jones && expect_not_done claim)

begin 'two names in Latin-1 are printed alike'
first=$(printf 'M\366ller') second=$(printf 'M\374ller')
mkdir "$first" "$second"
echo 'DOC 1' > "$first/a"
echo 'DOC 2' > "$second/a"
expect_exit 0 "$first/a"
expect_not_done "$second/a"

begin 'an older version replaces the document'
echo 'DOC claim 2' > older
deliver_a
mv older a
expect_not_done a

begin 'the result is emptied'
deliver_a
: > out/a.txt
expect_not_done a

begin 'the note has no line of losses'
deliver_a
sed -i /^Lost:/d out/a.txt.note
expect_not_done a

begin 'the document is dated in the future, the result corrected and the note added to'
deliver_a
touch -t 203701010000 a
echo Corrected. >> out/a.txt
echo Checked. >> out/a.txt.note
expect_exit 0 --resume a
expect_record 'Delivered earlier' 'Checked.\n'
