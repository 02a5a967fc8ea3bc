#!/bin/sh
# Runs the example in README.md as it's shown, with the built program, $PROGRAM. It starts in an
# empty folder.
. "$(dirname "$0")/helpers.sh"

readme=$(dirname "$0")/../README.md

# Prints the code block with this number.
block() { awk -v wanted="$1" '/^```/ { fences++; next } fences == 2 * wanted - 1' "$readme"; }

case='the example'
ln -s "$PROGRAM" readable
block 1 > drawer
block 2 > example
LC_ALL=C sh -e example > stdout 2> stderr || die 'it failed'
block 3 | expect_stderr
{ block 4; echo; } | expect_stdout
expect_text results/claim.htm.txt 'A film 5 m thick.'

case='the example with --keep symbols'
expect_run 1 --keep symbols claim.htm < /dev/null
