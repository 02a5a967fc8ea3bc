#!/bin/sh
# Runs a large document, a long chain and a large batch through the built program, $PROGRAM.
set -eu

# Prints a drawer with one chain of $1 converters, from f0 to f$1. It lists them last to first,
# which is the planner's worst case.
long_drawer() {
  for n in $(seq 0 "$1"); do printf 'format f%d\nis text\n' "$n"; done
  for n in $(seq "$1" -1 1); do
    printf 'converter c%d\nfrom f%d\nto f%d\ncost 1\nloses nothing\nrun cat\n' "$n" $((n - 1)) "$n"
  done
}

long_drawer 1000 > drawer
echo 'What is claimed is:' > short
"$PROGRAM" --drawer drawer --plan --from f0 --to f1000 short | grep -q 'at a cost of 1000'

long_drawer 50 > drawer
"$PROGRAM" --drawer drawer --into out --from f0 --to f50 short > /dev/null
cmp short out/short.f50

# Two converters for each step make 2^50 routes, and both of the last ones fail, three times each.
long_drawer 50 | sed '0,/^run cat/s//run false/' > drawer
sed -n '/^converter/,$p' drawer | sed 's/^converter c/converter spare/; s/^cost 1/cost 2/' > spares
cat spares >> drawer
if "$PROGRAM" --drawer drawer --into none --from f0 --to f50 short 2> stderr; then exit 1; fi
[ "$(grep -c ' failed after ' stderr)" = 6 ]
grep -qx 'readable: short: no route from f0 to f50 without c50, spare50' stderr

long_drawer 50 > drawer
yes 'A widget of 5 µm, as in § 112.' | head -n 6000000 > long
"$PROGRAM" --drawer drawer --into out --from f0 --to f3 long > /dev/null
cmp long out/long.f3
rm out/long.f3 out/long.f3.note

# The same chain, with every third converter a piped one, and the others working on files.
long_drawer 50 | awk '/^run/ && ++n % 3 { $0 = n % 3 == 1 ? "run cp {in} {out}" : "run cat {in}" } 1' > files
"$PROGRAM" --drawer files --into out --from f0 --to f3 long > /dev/null
cmp long out/long.f3
rm long out/long.f3
(ulimit -n 64 && "$PROGRAM" --drawer files --into filed --from f0 --to f50 short > /dev/null)
cmp short filed/short.f50

# With few descriptors to spare, a leak of one for each file would show.
mkdir many
for n in $(seq 200); do echo "letter $n" > "many/$n"; done
(ulimit -n 64 && "$PROGRAM" --drawer drawer --into batch --from f0 --to f2 many/* > /dev/null)
for n in $(seq 200); do cmp "many/$n" "batch/$n.f2"; done
(ulimit -n 64 && "$PROGRAM" --drawer drawer --into batch --resume --from f0 --to f2 many/* > again)
[ "$(grep -c '^Delivered earlier: ' again)" = 200 ]

# The default limit on output, to the byte. The second converter keeps it off the disk.
cat > drawer <<'END'
format f0
format f1
format f2
converter over
from f0
to f1
cost 1
loses nothing
run head -c 1000000001 /dev/zero
converter exact
from f0
to f1
cost 2
loses nothing
run head -c 1000000000 /dev/zero
converter count
from f1
to f2
cost 1
loses nothing
run wc -c
END
"$PROGRAM" --drawer drawer --into out --from f0 --to f2 short > /dev/null 2>&1
[ "$(cat out/short.f2)" = 1000000000 ]
grep -q 'over failed: its output was over the limit of 1000000000 bytes' out/short.f2.note

# The same for an output folder. Sparse files keep it off the disk.
cat > drawer <<'END'
format f0
format f3
converter over
from f0
to f3
cost 1
loses nothing
run sh -c 'echo > "$1/a.f3"; truncate -s 1000000000 "$1/figure"' sh {outdir}
converter exact
from f0
to f3
cost 2
loses nothing
run sh -c 'echo > "$1/a.f3"; cd "$1"; seq 5000 | xargs touch; truncate -s 999999999 1' sh {outdir}
END
"$PROGRAM" --drawer drawer --into out --from f0 --to f3 short > /dev/null 2>&1
grep -q 'over failed: its output was over the limit of 1000000000 bytes' out/short.f3.note
