#!/bin/sh
# Makes one system call of the built program, $PROGRAM, fail at a time, while its converters are
# healthy. It starts in an empty folder.
. "$(dirname "$0")/helpers.sh"

if ! strace -o trace true 2> /dev/null; then
  echo "strace doesn't work here" > "$SKIP_FILE"
  exit 0
fi

# Writes a drawer with one chain of the commands that it's given, and a lossy way around it.
chain() {
  printf 'feature caps\nformat doc\nbegins "DOC"\nformat txt\nis text\n' > drawer
  converter lossy doc txt 9 caps 'tr A-Z a-z'
  from=doc
  while [ $# -gt 0 ]; do
    if [ $# = 1 ]; then to=txt; else to=f$# && echo "format $to" >> drawer; fi
    converter "c$#" $from $to 1 nothing "$1"
    from=$to
    shift
  done
}

# Takes the fault, and any more options for strace.
convert_with() {
  fault=$1
  shift
  rm -rf out
  code=0
  strace -o trace -e "inject=$fault" "$@" "$PROGRAM" --drawer drawer --into out a \
    > stdout 2> stderr || code=$?
  case="$fault, at $(grep INJECTED trace || :)"
}

expect_blameless_failure() {
  [ $code != 0 ] && [ ! -e out/a.txt ] || die 'the file should have failed'
  if grep -q 'c[0-9] failed' stderr; then die 'a converter was blamed'; fi
}

{ echo DOC; seq 30000; } > a

# The second write is usually to the second converter, but may be one that only wakes the program.
chain cat cat
for _ in $(seq 50); do
  convert_with write:error=ENOMEM:when=2 -y
  if grep -q '<pipe:.*INJECTED' trace; then break; fi
done
expect_blameless_failure

# The last time that it's opened is for the converter.
chain cat
convert_with openat2:error=EIO:when=1000 -P a
opens=$(grep -c '^openat2(' trace)
for error in EIO EACCES ENOENT ETIMEDOUT; do
  convert_with "openat2:error=$error:when=$opens" -P a
  expect_blameless_failure
done

# Each call in turn, in a chain that has every kind of link. A run that didn't need the call may
# still deliver, but only the whole result, by the cheap route.
chain "sh -c 'echo Working. >&2; cat'" 'dd of={out}' cat 'cat {in}'
for call in openat2 read write preadv2 pwrite64; do
  for error in EIO ENOMEM; do
    for n in $(seq 1000); do
      convert_with $call:error=$error:when=$n
      grep -q INJECTED trace || break
      if [ -e out/a.txt ]; then
        cmp -s a out/a.txt && ! grep -q 'Planned around' out/a.txt.note || die 'the result is wrong'
      else
        expect_blameless_failure
      fi
    done
  done
done

# The first converter is already at work when the machine can't start the second.
chain "sh -c 'trap \"rm scratch; exit 1\" TERM; touch scratch started; sleep 60 & wait'" cat
convert_with vfork,clone3:error=EAGAIN:delay_enter=2000000:when=2
expect_blameless_failure
[ -e started ] && [ ! -e scratch ] || die "the first converter didn't get to clean up"
