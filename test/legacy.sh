#!/bin/sh
# `.symver f1,f@` keeps an old f for the programs that were linked before the library had versions.
# GNU's linkers mark that export, and LLVM's makes it a plain f.
set -eu
. "$(dirname "$0")/common.sh"
need_gcc_and_glibc
find_linkers

echo 'V1 { local: own*; _*; }; V2 { };' > versions
echo 'int f(void) { return 1; }' > plain.c
echo 'int own1(void) { return 1; } __asm__(".symver own1,f@");' > legacy.c
echo 'int own2(void) { return 2; } __asm__(".symver own2,f@@V2");' > second.c
echo 'int f(void); int main(void) { return f(); }' > program.c

build() {
  folder=$1.$linker
  shift
  mkdir $folder
  gcc -shared -fPIC -nostdlib -fuse-ld=$linker -Wl,-soname,libx.so,--version-script=versions "$@" \
    -o $folder/libx.so
}

for linker in $linkers; do
  build plain plain.c
  build legacy legacy.c
  build second second.c
  build both legacy.c second.c
done

gcc program.c plain.bfd/libx.so -o early  # This imports a plain f,
gcc program.c second.bfd/libx.so -o late  # and this f@V2.

# Takes the exit code, two builds and the programs. As files and as folders, their lines have to be
# those on standard input, apart from the markers' and the summary.
check() {
  expected=$1 old=$2 new=$3
  shift 3
  cat > lines
  for file in /libx.so ""; do
    expect_exit $expected "$PROGRAM" compare $old$file $new$file "$@" > report
    sed '/^library/d; /^summary/d; /(marker)$/d' report | diff lines - ||
      { echo "for $old$file -> $new$file"; exit 1; }
  done
}

for linker in $linkers; do
  case $linker in lld) written=f ;; *) written=f@ ;; esac
  for other in $linkers; do
    check 1 both.$linker second.$other early late <<END
removed  $written
affects  early: uses f
END
    echo "removed  $written" | check 1 both.$linker second.$other
    check 0 both.$linker both.$other early late < /dev/null
    check 0 legacy.$linker plain.$other early late < /dev/null
    echo 'added    f@@V2' | check 0 plain.$linker second.$other early late
    echo 'added    f@@V2' | check 0 plain.$linker both.$other early late
  done

  "$PROGRAM" show both.$linker | sed -n 's/^exports  f/f/p' > report
  printf '%s\n' $written f@@V2 | diff - report
done

# No new link finds f@, and the loader never gives it to an import that has a version.
for linker in $linkers; do
  for other in $linkers; do
    [ $other != lld ] || continue
    if LD_LIBRARY_PATH=legacy.$other ./late 2> /dev/null; then echo "it runs with f@"; exit 1; fi
    check 1 plain.$linker legacy.$other early late <<END
retired  f
affects  late: uses f@V2
END
    echo 'retired  f' | check 0 plain.$linker legacy.$other early
  done
done
