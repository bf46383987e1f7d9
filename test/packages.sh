#!/bin/sh
# Splits a real library that has versions, in folders that have links and other kinds of files.
set -eu
. "$(dirname "$0")/common.sh"
need_gcc_and_glibc

# Takes a folder, a name, a version script and the functions, and then more for the linker.
library() {
  folder=$1 name=lib$2.so functions=$4
  echo "$3" > script
  shift 4
  mkdir -p $folder
  for function in $functions; do echo "int $function(void) { return 0; }"; done |
    gcc -shared -fPIC -nostdlib -fuse-ld=bfd -x c - -x none -Wl,--no-as-needed "$@" \
      -Wl,--version-script=script,-soname,$name.1 -o $folder/$name.1.0
  ln -s $name.1.0 $folder/$name.1
  ln -s $name.1 $folder/$name
}

# Takes the exit code and the operands, and compares the report with standard input.
check() {
  expected=$1
  shift
  expect_exit $expected timeout 20 "$PROGRAM" compare "$@" > report
  diff - report
}

library old x 'V1 { f; }; V2 { g; };' 'f g'
mkdir bin
for function in f g; do
  echo "int $function(void); int main(void) { return $function(); }" > $function.c
  gcc $function.c old/libx.so -o bin/uses-$function
done

gcc -c f.c -o bin/object.o
mkfifo bin/pipe
ln -s uses-g bin/alias
ln -s .. bin/up
ln -s nowhere bin/dangling

library split core 'V2 { g; };' g
library split x 'V1 { f; }; V2 { };' f split/libcore.so
ln -s split linked
check 0 old linked bin <<END
library  old/libx.so.1.0 -> linked/libx.so.1.0
needs    +libcore.so.1
moved    g@@V2 -> libcore.so.1
library  (none) -> linked/libcore.so.1.0
summary  1 library, 0 exports removed, 1 moved, 0 added, 0 of 2 programs affected
END

# The loader asks the library itself for V2, so the move doesn't save the program.
library dropped core 'V2 { g; };' g
library dropped x 'V1 { f; };' f dropped/libcore.so
if LD_LIBRARY_PATH=dropped bin/uses-g 2> /dev/null; then echo "it runs without V2"; exit 1; fi
check 1 old dropped bin <<END
library  old/libx.so.1.0 -> dropped/libx.so.1.0
needs    +libcore.so.1
version  -V2
removed  V2@@V2 (marker)
moved    g@@V2 -> libcore.so.1
affects  bin/uses-g: needs the version V2
library  (none) -> dropped/libcore.so.1.0
summary  1 library, 0 exports removed, 1 moved, 0 added, 1 of 2 programs affected
END

expect_exit 1 "$PROGRAM" compare old dropped > /dev/null

library renamed core 'V3 { g; };' g
library renamed x 'V1 { f; }; V2 { };' f renamed/libcore.so
if LD_LIBRARY_PATH=renamed bin/uses-g 2> /dev/null; then echo "it runs with g@@V3"; exit 1; fi
check 1 old renamed bin <<END
library  old/libx.so.1.0 -> renamed/libx.so.1.0
needs    +libcore.so.1
removed  g@@V2
affects  bin/uses-g: uses g@V2
library  (none) -> renamed/libcore.so.1.0
summary  1 library, 1 export removed, 0 moved, 0 added, 1 of 2 programs affected
END

# The next release undoes the move. The loader also gave the program a keeper's plain g.
library undone core 'V2 { g; };' g
library undone x 'V1 { f; }; V2 { };' f
library plain core '{ g; };' g
library plain x 'V1 { f; }; V2 { };' f plain/libcore.so
if LD_LIBRARY_PATH=undone bin/uses-g 2> /dev/null; then echo "it runs without libcore"; exit 1; fi
check 1 split undone bin <<END
library  split/libx.so.1.0 -> undone/libx.so.1.0
needs    -libcore.so.1
affects  bin/uses-g: uses g@V2
summary  2 libraries, 0 exports removed, 0 moved, 0 added, 1 of 2 programs affected
END

LD_LIBRARY_PATH=plain bin/uses-g
cp plain/libcore.so.1.0 undone
check 1 plain undone bin <<END
library  plain/libx.so.1.0 -> undone/libx.so.1.0
needs    -libcore.so.1
affects  bin/uses-g: uses g@V2
summary  2 libraries, 0 exports removed, 0 moved, 0 added, 1 of 2 programs affected
END

# Names are sorted by their bytes, even those that aren't UTF-8.
mkdir odd
for name in '\377' '\360\237\230\200' '\200' 'a\nb'; do cp bin/uses-f "odd/$(printf "$name")"; done
"$PROGRAM" show odd | sed -n 's/^file     odd.//p' > report
printf '%s\n' 'a\x0ab' '\x80' '😀' '\xff' | diff - report
