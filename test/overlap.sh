#!/bin/sh
# Each file here has about 2 MB, and 40,000 names that are all endings of one string of a million
# bytes. It has to be refused at once, whichever table refers to them.
set -eu
. "$(dirname "$0")/common.sh"
has as && has objcopy && [ "$(uname -sm)" = "Linux x86_64" ] ||
  skip "this needs binutils on x86-64 Linux"

count=40000 length=1000000

# `many` repeats a record, with n counting up from 1. `next` is the link of each but the last.
many() { printf 'n = 1\n.rept %s\n%s\nn = n + 1\n.endr\n' $count "$1"; }
next() { echo "(n < $count) & $1"; }

# Writes a 32-bit library. It takes its name, and then its symbols, their versions, its dynamic
# entries and its version table.
craft() {
  as -o crafted.o <<END
.data
file: .long 0x464c457f, 0x010101, 0, 0, 0x30003, 1, 0, 52, 0, 0, 0x200034, 2, 0
  .long 1, 0, 0, 0, end - file, end - file, 6, 4
  .long 2, dynamic - file, dynamic - file, 0, end - dynamic, end - dynamic, 6, 4
symbols: .long 0, 0, 0, 0
  $2
hash: .long 1, (hash - symbols) / 16
  .fill 1 + (hash - symbols) / 16, 4, 0
indexes: .short 0
  ${3:-}
strings: .byte 0
  .fill $length, 1, 'a'
  .byte 0
versions:
  ${5:-}
dynamic: .long 6, symbols - file, 4, hash - file, 5, strings - file, 10, versions - strings
  ${4:-}
  .long 0, 0
end:
END
  objcopy -O binary -j .data crafted.o "$1.so"
}

verdef='.long 0x6ffffffc, versions - file'
verneed='.long 0x6ffffffe, versions - file'
craft exports "$(many '.long n, 0, 0, 0x70012')"
craft imports "$(many '.long n, 0, 0, 0x12')"
craft locals "$(many '.long n, 0, 0, 0x70002')"
for tag in 1 14 15 29 0x7fffffff; do craft tag-$tag "" "" "$(many ".long $tag, n")"; done
craft definitions "" "" "$verdef" "$(many ".long 1, 0x10000, 0, 20, $(next 28), n, 0")"
craft parents "" "" "$verdef" ".long 1, 2, 0, 20, 0; $(many ".long n, $(next 8)")"
craft libraries "" "" "$verneed" "$(many ".long 0x10001, n, 16, $(next 32), 0, 0, 0, 0")"
craft needs "" "" "$verneed" ".long 1, 0, 16, 0; $(many ".long 0, 0, n, $(next 16)")"

# Each symbol's own name is short, but they all have one version, whose name is the whole string.
craft versioned "$(many ".long $length, 0, 0, 0x70012")" "$(many '.short 2')" \
  "$verdef, 0x6ffffff0, indexes - file" '.long 1, 0x10002, 0, 20, 0, 1, 0'

"$PROGRAM" samples demo > /dev/null
for file in *.so; do
  for arguments in "compare $file $file" "compare demo/viewer $file" "show $file" \
    "compare demo/viewer demo/viewer $file" "shorten $file /usr/lib"; do
    expect_exit 2 timeout 2 "$PROGRAM" $arguments > /dev/null 2> error
    grep -q "$file: damaged: its names overlap too much" error || { cat error; exit 1; }
  done
done

# This file is far below the limit, since its library's long name counts once, and not once for each
# version that's needed from it. So no command may go over that name for each version either.
count=400000 length=6000000
craft long-library "" "" "$verneed, 14, 1, 15, $length + 1" \
  ".long 1, 1, 16, 0; $(many ".long 0, 0, $length, $(next 16)")"
timeout 10 "$PROGRAM" compare long-library.so long-library.so long-library.so > /dev/null
timeout 10 "$PROGRAM" shorten long-library.so ""
