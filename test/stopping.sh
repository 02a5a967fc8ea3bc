#!/bin/sh
# Checks that a real converter gets to clean up when the built program, $PROGRAM, stops it. It
# starts in an empty folder.
set -eu

die() { echo "$case: $*"; cat stderr; exit 1; }

converter() { printf 'converter %s\nfrom %s\nto %s\ncost %s\nloses %s\nrun %s\n' "$@"; }

{
  printf 'feature caps\nformat doc\nbegins "DOC"\nformat mid\nformat txt\nis text\n'
  converter first doc mid 1 nothing cat
  converter slow mid txt 1 nothing 'sh hang'
  converter after doc txt 9 caps "sh -c 'test ! -e scratch && cat'"
} > drawer

# It never reads its input.
cat > hang <<'END'
trap 'sleep 0.3; rm scratch; exit 1' TERM
touch scratch
sleep 60 & wait
END

begin() {
  case=$1
  rm -rf out scratch
  { echo DOC; yes claim | head -c "$2"; } > a
}

for size in 60000 100000 2000000; do
  begin "it runs out of time, with $size bytes of input" $size
  "$PROGRAM" --drawer drawer --into out --timeout 1s a > stdout 2> stderr || die 'the file failed'
  grep -qx 'Planned around: slow failed after first: it ran out of time' stdout || die 'no detour'

  begin "Ctrl-C, with $size bytes of input" $size
  env --default-signal=INT "$PROGRAM" --drawer drawer --into out a > stdout 2> stderr &
  for _ in $(seq 200); do [ -e scratch ] || sleep 0.1; done
  [ -e scratch ] || die "it didn't start"
  sleep 0.3
  kill -INT $!
  if wait $!; then die 'it reported success'; fi
  [ ! -e scratch ] || die 'its scratch file was left'
done
