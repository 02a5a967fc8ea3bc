#!/bin/sh
# Runs the built program, $PROGRAM, with real converters that misbehave in real ways. It starts in
# an empty folder.
. "$(dirname "$0")/helpers.sh"

drawer=tools/drawer

expect_files() {
  [ "$(ls -A out | tr '\n' ' ')" = "$1" ] || die "expected '$1' in out, but got: $(ls -A out)"
}

# Begins a case. The cheap route runs the two shell lines that it's given, and the lossy one works.
chain() {
  case=$1
  rm -rf out tools
  mkdir tools
  printf '#!/bin/sh\n%s\n' "$2" > tools/first
  printf '#!/bin/sh\n%s\n' "$3" > tools/second
  chmod +x tools/first tools/second
  cat > tools/drawer <<'END'
feature capitals
format gz
  begins 1f 8b
format marked
  begins "DOC"
format txt
  is text
converter first
  from gz
  to marked
  cost 1
  loses nothing
  run ./first
converter second
  from marked
  to txt
  cost 1
  loses nothing
  run ./second
converter lossy
  from gz
  to txt
  cost 5
  loses capitals
  run sh -c 'gzip -d | tr A-Z a-z'
END
}

expect_cheap_route() {
  expect_exit 0 claims
  expect_files 'claims.txt claims.txt.note '
  cmp plain out/claims.txt || die 'the result is wrong'
  expect_text out/claims.txt.note 'Lost: nothing'
}

# Checks that the lossy route was taken, after just the one failure that's given.
expect_detour() {
  failure=$1
  shift
  expect_exit 0 claims "$@"
  expect_files 'claims.txt claims.txt.note '
  tr A-Z a-z < plain | cmp - out/claims.txt || die 'the result is wrong'
  expect_text out/claims.txt.note 'Lost: capitals'
  expect_text out/claims.txt.note "Planned around: $failure"
  [ "$(grep -c 'Planned around' out/claims.txt.note)" = 1 ] || die 'too many were blamed'
}

is_gone() { ! grep -qs '^State:.[^Z]' "/proc/$(cat "$1")/status"; }

# This is far more than the pipes hold.
{ echo DOC; seq -f 'Claim %g: a Widget of 5 µm.' 100000; } > plain
gzip < plain > claims

chain 'all is well' 'gzip -d' 'cat'
expect_cheap_route

chain 'the first converter opens its input by name' 'test -f /dev/stdin && gzip -dc /dev/stdin' 'cat'
expect_cheap_route

chain 'a converter has much to say' 'seq 200000 >&2; gzip -d' 'cat; seq 200000 >&2'
expect_cheap_route

chain 'the second needs only the start of its input' 'exec gzip -d' 'head -n 1'
expect_exit 0 claims
expect_text out/claims.txt.note 'Lost: nothing'

chain 'the second closes its input, and outlasts the first' 'gzip -d; touch done' \
  'head -n 1; exec <&-; until [ -e done ]; do sleep 0.1; done'
expect_exit 0 claims --timeout 20s
expect_text out/claims.txt.note 'Lost: nothing'

chain 'an error after the whole output' 'gzip -d; echo bad checksum >&2; exit 3' 'cat'
expect_detour 'first failed: it exited with code 3, and said: bad checksum'

chain 'a crash halfway' 'gzip -d | head -c 500000; kill -KILL $$' 'cat; touch saw-the-end'
expect_detour 'first failed: it was killed by signal 9'
[ ! -e tools/saw-the-end ] || die 'the second converter took half its input for the whole'

chain 'the second gives up without reading' 'exec gzip -d' 'exit 1'
expect_detour 'second failed after first: it exited with code 1'

chain 'the second gives up first, but the first is the cause' 'echo DOC; sleep 1; exit 2' 'exit 1'
expect_detour 'first failed: it exited with code 2'

chain 'the wrong format in the middle' 'echo usage: first FILE' 'cat'
expect_detour 'first failed: its output has the wrong opening bytes'

chain 'bad text at the very end' 'gzip -d' "cat; printf '\\247'"
expect_detour "second failed after first: its output isn't UTF-8 text"

chain 'only page breaks' 'gzip -d' "cat > /dev/null; printf '\\f\\f'"
expect_detour 'second failed after first: its output is blank'

chain 'a converter is missing' 'gzip -d' 'cat'
rm tools/second
expect_detour "second failed after first: it couldn't start: no such file"

chain 'a converter is still being installed' 'gzip -d' 'cat'
cp /bin/cat tools/second
expect_detour "second failed after first: it couldn't start" 3>> tools/second

chain 'the second hangs' 'gzip -d' 'sleep 60 & echo $! > pid; wait'
expect_detour 'second failed after first: it ran out of time' --timeout 3s
is_gone tools/pid || die 'a process was left running'

chain 'the second hangs, and ignores SIGTERM' 'gzip -d' 'trap "" TERM; echo $$ > pid; sleep 600'
expect_detour 'second failed after first: it ran out of time' --timeout 3s
is_gone tools/pid || die 'a process was left running'

chain 'the first writes junk for ever, and ignores SIGTERM' 'trap "" TERM; exec yes junk' 'cat'
expect_detour 'first failed: its output has the wrong opening bytes'

chain 'the first never stops writing' 'exec yes DOC' 'cat > /dev/null'
expect_detour 'first failed: it ran out of time' --timeout 3s --max-output 1000000000000

chain 'the second runs away, and ignores SIGTERM' 'gzip -d' 'trap "" TERM; echo $$ > pid; exec yes'
expect_detour 'second failed after first: its output was over the limit of 5000000 bytes' \
  --max-output 5000000 --timeout 2s
is_gone tools/pid || die 'a process was left running'

chain 'work is left running' 'gzip -d' 'cat; sleep 60 & echo $! > pid'
expect_detour 'second failed after first: it exited with part of its work still running'
is_gone tools/pid || die 'a process was left running'

chain 'the only route that keeps capitals fails' 'gzip -d' 'cat; exit 1'
expect_exit 1 claims --keep capitals
expect_files ''

# However the document changes, and however the converter ends, nothing is delivered or blamed.
for edit in 'printf x 1<> draft' 'printf x >> draft' 'cp same-size draft' 'mv same-size draft' \
  'printf x 1<> draft; cp claims draft'; do
  for afterward in : 'touch -r time draft'; do
    for ending in 'exit 0' 'exit 1'; do
      chain "the document changes: $edit; $afterward; $ending" \
        "gzip -d; sleep 0.1; cd ..; touch -r draft time; $edit; $afterward; $ending" 'cat'
      cp claims draft
      tr 0 1 < claims > same-size
      expect_exit 1 draft
      expect_text stderr 'changed'
      if grep -q failed stderr; then die 'a converter was blamed'; fi
      expect_files ''
    done
  done
done

for signal in TERM KILL; do
  chain "SIG$signal halfway" 'gzip -d' 'cat; sleep 60 & echo $! > pid; wait'
  "$PROGRAM" --drawer tools/drawer --into out claims > stdout 2> stderr &
  wait_until '[ -s tools/pid ]'
  kill -"$signal" $!
  if wait $! 2> /dev/null; then die 'it reported success'; fi
  wait_until 'is_gone tools/pid'
  expect_files ''
done

chain 'the program is suspended for longer than the time limit' 'touch started; gzip -d' 'sleep 1; cat'
"$PROGRAM" --drawer tools/drawer --into out --timeout 4s claims > stdout 2> stderr &
wait_until '[ -e tools/started ]'
kill -STOP $!
sleep 5
kill -CONT $!
wait $! || die 'it failed'
expect_text out/claims.txt.note 'Lost: nothing'

chain 'awkward names' 'gzip -d' 'cat'
for name in '-a b;$(c)' "$(printf 'caf\351')"; do
  cp claims "./$name"
  expect_exit 0 -- "$name"
  cmp plain "out/$name.txt" || die 'the result is wrong'
done

chain 'a named pipe is refused, and not waited for' 'gzip -d' 'cat'
mkfifo pipe
expect_exit 1 pipe
