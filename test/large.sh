#!/bin/sh
# Runs each command on a library with 200,000 exports, which is several times as many as LLVM has.
set -eu
. "$(dirname "$0")/common.sh"
need_gcc_on_linux

link() { gcc -shared -nostdlib -x assembler - -Wl,-z,noexecstack "$@"; }
define() { awk 'BEGIN { print ".data" } { print ".globl s" $1 "\ns" $1 ": .byte 0" }'; }

seq 1 200000 | define | link -o old.so -Wl,-rpath,/home/builder/leftover
seq 100001 300000 | define | link -o new.so
seq 2 2 200000 | awk 'BEGIN { print ".data" } { print ".dc.a s" $1 }' | link -o plugin.so

[ "$("$PROGRAM" show old.so | grep -c '^exports')" = 200000 ]

expect_exit 1 "$PROGRAM" compare old.so new.so plugin.so > report
[ "$(grep -c '^removed' report)" = 100000 ]
[ "$(grep -c '^affects' report)" = 50000 ]

"$PROGRAM" shorten old.so /usr/lib
[ "$("$PROGRAM" show old.so | grep -c 'path  */usr/lib$')" = 1 ]

# Each command refuses a file of another kind by its first bytes, however large it is. These files
# are sparse, and the time limit stops a command that would fill the memory with one.
head -c 16 new.so > core
printf '\004\004' >> core  # e_type is neither a program's nor a library's, in either byte order.
truncate -s 1T disk.img core
for huge in disk.img core; do
  for arguments in "show $huge" "compare $huge new.so" "compare new.so $huge" \
    "compare new.so new.so $huge" "shorten $huge /usr/lib"; do
    expect_exit 2 timeout 5 "$PROGRAM" $arguments > /dev/null 2> error
    case $huge in
      disk.img) grep -q 'not an ELF file' error ;;
      core) grep -q 'not a program or a shared library' error ;;
    esac
  done
done
rm disk.img core
