#!/bin/sh
# Checks the permissions of what the built program, $PROGRAM, delivers. It starts in an empty
# folder.
set -eu

cat > drawer <<'END'
format wp
  begins "WP"
format txt
  is text
converter plain
  from wp
  to txt
  cost 1
  loses nothing
  run tail -n +2
END

# Does what setfacl would. It takes a file, the kind of list, and the permissions of the owner, user
# 1234, the group, the mask and others, as five digits.
set_list() {
  python3 - "$@" <<'END'
import os, struct, sys
path, kind, digits = sys.argv[1:]
entries = [struct.pack('<HHi', tag, int(digit), 1234 if tag == 2 else -1)
           for tag, digit in zip([1, 2, 4, 16, 32], digits)]
os.setxattr(path, 'system.posix_acl_' + kind, struct.pack('<I', 2) + b''.join(entries))
END
}

# Takes a umask, the document's mode, the expected mode, the file to convert, and any options.
expect_mode() {
  mask=$1 mode=$2 expected=$3 file=$4
  shift 4
  rm -rf out doc
  printf 'WP\nA widget.\n' > doc
  chmod "$mode" doc
  if [ -n "${list:-}" ]; then set_list doc access "$list"; fi
  if [ -n "${folder_list:-}" ]; then mkdir out && set_list out default "$folder_list"; fi
  (umask "$mask" && "$PROGRAM" --drawer drawer --into out "$file" "$@" > /dev/null)
  got=$(stat -c %a "out/$file.txt" "out/$file.txt.note" | tr '\n' ' ')
  [ "$got" = "$expected $expected " ] || { echo "$file of mode $mode, umask $mask: $got"; exit 1; }
}

expect_mode 022 600 600 doc
expect_mode 022 640 640 doc
expect_mode 022 444 644 doc
expect_mode 022 755 644 doc
expect_mode 022 666 644 doc
expect_mode 000 6762 662 doc
expect_mode 077 644 600 doc
expect_mode 022 400 600 doc --from txt

ln -s doc link
expect_mode 000 640 640 link

if ! set_list doc access 64040 2> /dev/null; then
  echo "access lists can't be set here" > "$SKIP_FILE"
  exit 0
fi

# It's shared with one colleague, or with everyone but one.
for list in 64040 60444; do
  expect_mode 022 600 600 doc
  expect_mode 000 600 600 link --from txt
done

list=64040 folder_list=77777
expect_mode 022 600 600 doc
