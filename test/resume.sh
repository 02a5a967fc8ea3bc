#!/bin/sh
# Picks up batches with the built program, $PROGRAM, and real converters. It starts in an empty
# folder.
set -eu

die() { echo "$case: $*"; cat stdout stderr; exit 1; }

formats() { printf 'feature pages\nformat wp\nbegins "WP"\nformat txt\nis text\n'; }

converter() { printf 'converter %s\nfrom wp\nto txt\ncost %s\nloses %s\nrun %s\n' "$@"; }

{ formats; converter picky 1 nothing 'grep -v odd'; } > drawer
{ cat drawer; converter rough 4 pages cat; } > mended
{ formats; converter dud 0 nothing false; } > broken
{ formats; converter meddler 1 nothing "sh -c 'sleep 0.2; echo more >> a; cat'"; } > meddling

# Takes the case's name, the exit code, the drawer and the other arguments.
expect_exit() {
  case=$1 expected_code=$2 drawer=$3
  shift 3
  code=0
  "$PROGRAM" --drawer "$drawer" "$@" > stdout 2> stderr || code=$?
  [ "$code" = "$expected_code" ] || die "expected exit code $expected_code, but got $code"
}

expect_stdout() { diff - stdout || die 'standard output is wrong'; }

expect_error() { grep -qF -- "$1" stderr || die "expected '$1' on standard error"; }

# Takes the file, its converter, and the words before the result's path.
lossless() {
  printf 'File: %s\nRoute: wp to txt, at a cost of 1\n  1. %s (wp to txt) loses nothing\n' "$1" "$2"
  printf 'Lost: nothing\n%s: out/%s.txt\n\n' "$3" "$1"
}

lossy_b() {
  printf 'File: b\nRoute: wp to txt, at a cost of 4\n  1. rough (wp to txt) loses pages\n'
  printf 'Lost: pages\nPlanned around: picky failed: it exited with code 1\n%s: out/b.txt\n\n' "$1"
}

describe_results() { stat -c '%n %i %a %s %y %z' out/*; }

mkdir other
echo 'WP first' > a
echo 'WP odd' > b
echo 'WP third' > c
echo 'WP another' > other/a

expect_exit 'one file fails' 1 drawer --into out --resume a b
lossless a picky Delivered | expect_stdout
expect_error picky

expect_exit 'the drawer is mended' 0 mended --into out --resume a b
{ lossless a picky 'Delivered earlier'; lossy_b Delivered; } | expect_stdout

describe_results > before
expect_exit 'all is done' 0 broken --into out --resume b a
{ lossy_b 'Delivered earlier'; lossless a picky 'Delivered earlier'; } | expect_stdout
[ ! -s stderr ] || die 'it complained'
describe_results | cmp - before || die 'a result or a note was changed'

expect_exit 'without --resume' 1 mended --into out a b
expect_stdout < /dev/null
expect_error exists

expect_exit 'another file has the same name' 1 mended --into out --resume other/a a
lossless a picky 'Delivered earlier' | expect_stdout
expect_error exists

expect_exit 'a document changes before its turn' 1 meddling --into out --resume c a b
{ lossless c meddler Delivered; lossy_b 'Delivered earlier'; } | expect_stdout
expect_error exists

expect_exit 'a plan' 2 drawer --plan --resume a
expect_stdout < /dev/null

rm out/*
for name in bare mine moved piped huge; do echo "WP $name" > $name; done
for name in bare mine piped huge; do cp $name out/$name.txt; done
printf 'File: mine\nAsk the client about this one.\n' > out/mine.txt.note
{ echo 'Conversion note'; lossless moved picky Delivered | head -n 4; } > out/moved.txt.note
mkfifo out/piped.txt.note
truncate -s 100G out/huge.txt.note
expect_exit 'files that only look done' 1 drawer --into out --resume bare mine moved piped huge a
lossless a picky Delivered | expect_stdout
mv stderr resumed
expect_exit 'the same without --resume' 1 drawer --into out bare mine moved piped huge
diff resumed stderr || die 'they failed in another way'
[ "$(grep -c exists stderr)" = 5 ] || die 'they failed for the wrong reason'
rm out/*

ln -s c link
odd_name=$(printf 'caf\351\nFile: a')
cp c "$odd_name"
expect_exit 'a link and an awkward name' 0 drawer --into out/ link "$odd_name"
sed 's/^Delivered:/Delivered earlier:/' stdout > first
expect_exit 'both are passed over' 0 broken --into out/ --resume link "$odd_name"
expect_stdout < first
echo more >> c
expect_exit "it's the link's document that counts" 1 drawer --into out --resume link
