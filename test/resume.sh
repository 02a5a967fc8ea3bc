#!/bin/sh
# Picks up batches with the built program, $PROGRAM, and real converters. It starts in an empty
# folder.
. "$(dirname "$0")/helpers.sh"

# Begins a case with a drawer of one converter. It takes the case's name, and then the converter's
# name, cost and command.
use_converter() {
  case=$1
  printf 'feature pages\nformat wp\nbegins "WP"\nformat txt\nis text\n' > drawer
  converter "$2" wp txt "$3" nothing "$4"
}

use_picky() { use_converter "$1" picky 1 'grep -v odd'; }

use_mended() {
  use_picky "$1"
  converter rough wp txt 4 pages cat
}

use_broken() { use_converter "$1" dud 0 false; }

use_meddling() { use_converter "$1" meddler 1 "sh -c 'sleep 0.2; echo more >> a; cat'"; }

# Takes the file, its converter, and the words before the result's path.
lossless() {
  printf 'File: %s\nRoute: wp to txt, at a cost of 1\n  1. %s (wp to txt) loses nothing\n' "$1" "$2"
  printf 'Lost: nothing\n%s: out/%s.txt\n\n' "$3" "$1"
}

lossy_b() {
  printf 'File: b\nRoute: wp to txt, at a cost of 4\n  1. rough (wp to txt) loses pages\n'
  printf 'Lost: pages\nPlanned around: picky failed: it exited with code 1\n%s: out/b.txt\n\n' "$1"
}

describe_results() { stat -c '%n %i %a %s %y %z' out/*; }

mkdir other
echo 'WP first' > a
echo 'WP odd' > b
echo 'WP third' > c
echo 'WP another' > other/a

use_picky 'one file fails'
expect_exit 1 --resume a b
lossless a picky Delivered | expect_stdout
expect_text stderr picky

use_mended 'the drawer is mended'
expect_exit 0 --resume a b
{ lossless a picky 'Delivered earlier'; lossy_b Delivered; } | expect_stdout

describe_results > before
use_broken 'all is done'
expect_exit 0 --resume b a
{ lossy_b 'Delivered earlier'; lossless a picky 'Delivered earlier'; } | expect_stdout
[ ! -s stderr ] || die 'it complained'
describe_results | cmp - before || die 'a result or a note was changed'

use_mended 'without --resume'
expect_exit 1 a b
expect_stdout < /dev/null
expect_text stderr exists

use_mended 'another file has the same name'
expect_exit 1 --resume other/a a
lossless a picky 'Delivered earlier' | expect_stdout
expect_text stderr exists

use_meddling 'a document changes before its turn'
expect_exit 1 --resume c a b
{ lossless c meddler Delivered; lossy_b 'Delivered earlier'; } | expect_stdout
expect_text stderr exists

use_picky 'a plan'
(into= && expect_exit 2 --plan --resume a)
expect_stdout < /dev/null

rm out/*
for name in bare mine moved piped huge; do echo "WP $name" > $name; done
for name in bare mine piped huge; do cp $name out/$name.txt; done
printf 'File: mine\nAsk the client about this one.\n' > out/mine.txt.note
{ echo 'Conversion note'; lossless moved picky Delivered | head -n 4; } > out/moved.txt.note
mkfifo out/piped.txt.note
truncate -s 100G out/huge.txt.note
use_picky 'files that only look done'
expect_exit 1 --resume bare mine moved piped huge a
lossless a picky Delivered | expect_stdout
mv stderr resumed
use_picky 'the same without --resume'
expect_exit 1 bare mine moved piped huge
diff resumed stderr || die 'they failed in another way'
[ "$(grep -c exists stderr)" = 5 ] || die 'they failed for the wrong reason'
rm out/*

ln -s c link
odd_name=$(printf 'caf\351\nFile: a')
cp c "$odd_name"
use_picky 'a link and an awkward name'
(into=out/ && expect_exit 0 link "$odd_name")
sed 's/^Delivered:/Delivered earlier:/' stdout > first
use_broken 'both are passed over'
(into=out/ && expect_exit 0 --resume link "$odd_name")
expect_stdout < first
echo more >> c
use_picky "it's the link's document that counts"
expect_exit 1 --resume link

# In the rest, a file is only done if its result was made from the contents that it has now.
begin() {
  use_picky "$1"
  rm -rf out
}

deliver_a() {
  echo 'WP claim 1' > a
  lossless a picky Delivered | expect_run 0 a
}

expect_not_done() {
  expect_run 1 --resume "$1" < /dev/null
  expect_text stderr 'it already exists'
}

begin "two clients' claims are equally old, and each is converted from inside its folder"
mkdir smith jones
echo 'WP smith' > smith/claim
echo 'WP jones' > jones/claim
touch -t 200101010000 smith/claim jones/claim
(cd smith && drawer=../drawer into=../out && expect_exit 0 claim)
(cd jones && drawer=../drawer into=../out && expect_not_done claim)

begin 'two names in Latin-1 are printed alike'
first=$(printf 'M\366ller') second=$(printf 'M\374ller')
mkdir "$first" "$second"
echo 'WP 1' > "$first/a"
echo 'WP 2' > "$second/a"
expect_exit 0 "$first/a"
expect_not_done "$second/a"

begin 'an older version replaces the document'
echo 'WP claim 2' > older
deliver_a
mv older a
expect_not_done a

begin 'the result is emptied'
deliver_a
: > out/a.txt
expect_not_done a

begin 'the note has no line of losses'
deliver_a
sed -i /^Lost:/d out/a.txt.note
expect_not_done a

begin 'the document is dated in the future, the result corrected and the note added to'
deliver_a
touch -t 203701010000 a
echo Corrected. >> out/a.txt
echo Checked. >> out/a.txt.note
expect_exit 0 --resume a
lossless a picky 'Delivered earlier' | sed '/^Lost:/a Checked.' | expect_stdout

begin 'a batch takes two routes, and then more is required'
converter rough wp txt 4 pages cat
{ lossless a picky Delivered; lossy_b Delivered; } | expect_run 1 a b other/a
expect_text stderr 'other/a: out/a.txt: it already exists'
lossless a picky 'Delivered earlier' | expect_run 1 --resume --keep pages b a
expect_text stderr 'b: out/b.txt: it already exists'
