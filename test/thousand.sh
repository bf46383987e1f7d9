#!/bin/sh
# Compares a thousand changed libraries against a thousand programs that each use them all. Each
# library keeps 100 exports, loses 100, and moves 100 to the far end of a chain of needs.
set -eu
. "$(dirname "$0")/common.sh"
need_gcc_on_linux
export LC_ALL=C

link() { gcc -shared -nostdlib -Wl,-z,noexecstack,--no-as-needed -x assembler - -x none "$@"; }
define() { awk '{ print ".globl " $1 "\n.type " $1 ", %function\n" $1 ": .byte 0" }'; }
use() { awk 'BEGIN { print ".data" } { print ".dc.a " $1 }'; }
hundred() { for kind in "$@"; do seq -f "${kind}_THIS_%g" 100; done; }

# The libraries are copies of these, with their numbers in place of THIS and NEXT.
mkdir old new bin
link -o next.so -Wl,-soname,libNEXT.so.1 < /dev/null
hundred kept gone moved | define | link -o old.so -Wl,-soname,libTHIS.so.1
hundred kept | define | link -o new.so -Wl,-soname,libTHIS.so.1 next.so
for n in $(seq 1000 1999); do
  sed "s/THIS/$n/g" old.so > old/lib$n.so.1
  sed "s/THIS/$n/g; s/NEXT/$((n + 1))/g" new.so > new/lib$n.so.1
done

for i in $(seq 100); do seq -f "moved_%g_$i" 1000 1999; done | define |
  link -o new/lib2000.so.1 -Wl,-soname,lib2000.so.1

{ seq -f kept_%g_1 1000 1999; seq -f moved_%g_1 1000 1999; } | use | link -o calm old/*
seq -f gone_%g_1 1000 1999 | use | link -o broken old/*
for n in $(seq 500); do
  ln calm bin/calm$n
  ln broken bin/broken$n
done

expect_exit 1 timeout 20 "$PROGRAM" compare old new bin > report
[ "$(grep -c '^affects  bin/broken' report)" = 500000 ]
tail -n 1 report | grep -qx \
  'summary  1,000 libraries, 100,000 exports removed, 100,000 moved, 0 added, 500 of 1,000 programs affected'

# The next release is installed over that one, and each library drops its need. The programs still
# list them all, so only the last one's drop takes anything.
mkdir over
ln new/* over
hundred kept | define | link -o alone.so -Wl,-soname,libTHIS.so.1
for n in $(seq 1000 1999); do sed "s/THIS/$n/g" alone.so > over/lib$n.so.1.1; done

expect_exit 1 timeout 20 "$PROGRAM" compare new over bin > report
[ "$(grep -c '^library' report)" = 1000 ]
[ "$(sed '1,/lib1999.so.1.1$/d' report | grep -c '^affects  bin/calm')" = 500000 ]
[ "$(grep -c '^affects' report)" = 500000 ]
tail -n 1 report | grep -qx \
  'summary  1,001 libraries, 0 exports removed, 0 moved, 0 added, 500 of 1,000 programs affected'
