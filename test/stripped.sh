#!/bin/sh
# Section headers say outright how many symbols there are. So whatever a linker writes, `show` has
# to list the same things without them. `shorten` protects the symbols that the same reader finds.
set -eu
. "$(dirname "$0")/common.sh"
need_gcc_on_x86_64
find_linkers

echo 'int used(void) { return 0; } int a, b, c, d;' > library.c
echo 'int main(void) { return 0; }' > idle.c
echo 'int used(void); int main(void) { return used(); }' > caller.c

tried=0 wrong=0

check() {
  $link "$@" -o full
  cp full bare
  head -c $((bits / 8)) /dev/zero | dd of=bare bs=1 seek=$((24 + bits / 4)) conv=notrunc status=none
  "$PROGRAM" show full > expected
  "$PROGRAM" show bare | sed 1s/bare/full/ > actual
  tried=$((tried + 1))
  cmp -s expected actual || { echo "differs: $link $*"; wrong=$((wrong + 1)); }
}

for bits in 32 64; do
  gcc -m$bits -c -fPIC library.c idle.c caller.c
  for linker in $linkers; do
    for hash in gnu sysv; do
      link="gcc -m$bits -nostdlib -fuse-ld=$linker -Wl,--hash-style=$hash,--no-as-needed,-e,0"
      $link -shared library.o -o library.so
      for kind in -no-pie -pie -shared -rdynamic; do
        for unused in "" "-u a" "-u a -u b -u c -u d"; do
          for code in idle.o caller.o; do check $kind $unused $code library.so; done
        done
      done
    done
  done
done

echo "$wrong of $tried files read differently without their section headers"
[ $tried -gt 0 ] && [ $wrong = 0 ]
