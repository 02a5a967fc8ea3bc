#!/bin/sh
# Checks that a real converter gets to clean up when the built program, $PROGRAM, stops it. It
# starts in an empty folder.
. "$(dirname "$0")/helpers.sh"

printf 'feature caps\nformat doc\nbegins "DOC"\nformat mid\nformat txt\nis text\n' > drawer
converter first doc mid 1 nothing cat
converter slow mid txt 1 nothing 'sh hang'
converter after doc txt 9 caps "sh -c 'test ! -e scratch && cat'"

# It never reads its input.
cat > hang <<'END'
trap 'sleep 0.3; rm scratch; exit 1' TERM
touch scratch
sleep 60 & wait
END

begin() {
  case=$1
  rm -rf out scratch
  { echo DOC; yes claim | head -c "$2"; } > a
}

for size in 60000 100000 2000000; do
  begin "it runs out of time, with $size bytes of input" $size
  expect_exit 0 --timeout 1s a
  grep -qx 'Planned around: slow failed after first: it ran out of time' stdout || die 'no detour'

  begin "Ctrl-C, with $size bytes of input" $size
  env --default-signal=INT "$PROGRAM" --drawer drawer --into out a > stdout 2> stderr &
  wait_until '[ -e scratch ]'
  sleep 0.3
  kill -INT $!
  if wait $!; then die 'it reported success'; fi
  [ ! -e scratch ] || die 'its scratch file was left'
done
