#!/bin/sh
# Checks the permissions of what the built program, $PROGRAM, delivers. It starts in an empty
# folder.
set -eu

cat > drawer <<'END'
format wp
  begins "WP"
format txt
  is text
converter plain
  from wp
  to txt
  cost 1
  loses nothing
  run tail -n +2
END

# Takes a umask, the document's mode, the expected mode, the file to convert, and any options.
expect_mode() {
  mask=$1 mode=$2 expected=$3 file=$4
  shift 4
  rm -rf out doc
  printf 'WP\nA widget.\n' > doc
  chmod "$mode" doc
  (umask "$mask" && "$PROGRAM" --drawer drawer --into out "$file" "$@" > /dev/null)
  got=$(stat -c %a "out/$file.txt" "out/$file.txt.note" | tr '\n' ' ')
  [ "$got" = "$expected $expected " ] || { echo "$file of mode $mode, umask $mask: $got"; exit 1; }
}

expect_mode 022 600 600 doc
expect_mode 022 640 640 doc
expect_mode 022 444 644 doc
expect_mode 022 755 644 doc
expect_mode 022 666 644 doc
expect_mode 000 6762 662 doc
expect_mode 077 644 600 doc
expect_mode 022 400 600 doc --from txt

ln -s doc link
expect_mode 000 640 640 link
