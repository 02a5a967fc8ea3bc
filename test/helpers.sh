# What the scripts here share. Each starts in an empty folder, with the built program in $PROGRAM.
set -eu

case='setting up'  # What's being tried, for the message if it fails.
drawer=drawer
into=out           # If it's empty, there's no --into.

die() {
  echo "$case: $*"
  cat stdout stderr 2> /dev/null || :
  exit 1
}

# Adds a converter to the drawer. It takes the name, both formats, the cost, losses and command.
converter() {
  printf 'converter %s\nfrom %s\nto %s\ncost %s\nloses %s\nrun %s\n' "$@" >> "$drawer"
}

expect_no_working_files() {
  if ls -A "$into" 2> /dev/null | grep -a '^\.'; then die 'working files were left'; fi
}

# Takes an exit code, and the arguments to run the program with. What that prints is saved in the
# files stdout and stderr.
expect_exit() {
  expected_code=$1
  shift
  code=0
  echo 'not for converters' |
    "$PROGRAM" --drawer "$drawer" ${into:+--into "$into"} "$@" > stdout 2> stderr || code=$?
  [ "$code" = "$expected_code" ] || die "expected exit code $expected_code, but got $code"
  expect_no_working_files
}

# These check that it printed just what's on their standard input.
expect_stdout() { diff - stdout || die 'standard output is wrong'; }
expect_stderr() { diff - stderr || die 'standard error is wrong'; }

expect_run() {
  expect_exit "$@"
  expect_stdout
}

# Takes a file, and some text that has to be in it.
expect_text() { grep -qF -- "$2" "$1" || die "expected '$2' in $1, but got: $(cat "$1")"; }

wait_until() {
  for _ in $(seq 200); do
    if eval "$1"; then return; fi
    sleep 0.1
  done
  die "gave up waiting for: $1"
}
