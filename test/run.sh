#!/bin/sh
# Runs the built program, $PROGRAM, on real files. It starts in an empty folder.
set -eu

# Runs the program, saves what it prints in stdout and stderr, and checks its exit code.
expect_exit() {
  expected_code=$1
  shift
  code=0
  "$PROGRAM" --drawer drawer "$@" > stdout 2> stderr || code=$?
  if [ "$code" != "$expected_code" ]; then
    echo "$*: expected exit code $expected_code, but got $code: $(cat stderr)"
    exit 1
  fi
}

expect_text() {
  grep -qF -- "$2" "$1" || { echo "expected '$2' in $1, but got: $(cat "$1")"; exit 1; }
}

cat > drawer <<'END'
feature file-date
format gz
  begins 1f 8b
format txt
  is text
converter gunzip
  from gz
  to txt
  cost 1
  loses file-date
  run gzip -d
END

echo 'What is claimed is:' | gzip > claims
expect_exit 0 --into out claims
expect_text out/claims.txt "What is claimed is:"
expect_text out/claims.txt.note 'Lost: file-date'

# A named pipe is refused, and isn't waited for.
mkfifo pipe
expect_exit 1 --plan pipe
