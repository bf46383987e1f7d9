#!/bin/sh
# Tries the program on files that LLVM's linker makes for other machines, in both byte orders.
set -eu
. "$(dirname "$0")/common.sh"
find_linkers
has llvm-mc && has ld.lld || skip "this needs llvm-mc and ld.lld"

cat > old.s <<'END'
.data
.globl counter, kept
.type counter, %object
.size counter, 4
counter: kept: .long 1
END
printf '.data\n.globl kept\nkept: .long 1\n' > new.s
echo 'V1 { global: kept; };' > versions

link() { ld.lld --hash-style=$hash "$@"; }
link_library() { link -shared -soname libx.so.1 --version-script versions "$@"; }

# An address in read-only data makes the linker give the program a copy of the variable.
check() {
  triple=$1 address=$2 target=$3
  printf '.section .rodata\n.balign 8\n%s counter\n' "$address" > reader.s
  for name in old new reader; do llvm-mc -triple "$triple" -filetype=obj $name.s -o $name.o; done

  for hash in $hashes; do
    for sections in "" "-z nosectionheader"; do
      link_library $sections old.o -o old.so
      link_library $sections new.o -rpath /home/builder/leftover -o new.so
      link_library old.o -o linked.so
      link $sections -e 0 reader.o linked.so -o reader
      {
        "$PROGRAM" compare old.so new.so reader || echo "exit $?"
        "$PROGRAM" shorten new.so /usr/lib || echo "exit $?"
        "$PROGRAM" show new.so || echo "exit $?"
      } > actual 2>&1
      diff - actual <<END || { echo "for $triple, with $hash hash $sections"; exit 1; }
runpath  +/home/builder/leftover
removed  counter
affects  reader: uses counter
summary  1 export removed, 0 added, 1 of 1 program affected
exit 1
file     new.so
target   $target
soname   libx.so.1
runpath  /usr/lib
exports  kept@@V1
END
    done
  done
}

hashes="gnu sysv both"
check aarch64-linux-gnu .quad "64-bit little-endian AArch64"
check aarch64_be-linux-gnu .quad "64-bit big-endian AArch64"
check armv7-linux-gnu .long "32-bit little-endian ARM"
check powerpc-linux-gnu .long "32-bit big-endian PowerPC"
check powerpc64-linux-gnu .quad "64-bit big-endian PowerPC64"
check powerpc64le-linux-gnu .quad "64-bit little-endian PowerPC64"
check riscv32-linux-gnu .long "32-bit little-endian RISC-V"
check riscv64-linux-gnu .quad "64-bit little-endian RISC-V"
check s390x-linux-gnu .quad "64-bit big-endian S/390"
check sparcv9-linux-gnu .quad "64-bit big-endian SPARC64"
check x86_64-linux-gnux32 .long "32-bit little-endian x86-64"

hashes=sysv  # MIPS can't use a GNU hash table.
check mips-linux-gnu .long "32-bit big-endian MIPS"
check mips64-linux-gnu .quad "64-bit big-endian MIPS"
check mips64el-linux-gnu .quad "64-bit little-endian MIPS"
