#!/bin/sh
# A change of linker mustn't fail the comparison. Gold exports `_end` and the like, and both of
# GNU's linkers export a marker such as V1@@V1 for each version.
set -eu
. "$(dirname "$0")/common.sh"
need_gcc_and_glibc
find_linkers

echo 'int f(void) { return 0; }' > f.c
echo '__attribute__((weak)) char _end[1] = {1};' > weak.c
echo 'int f(void); int main(void) { return f(); }' > caller.c
echo 'V1 { global: *; };' > versions

# Each build is a folder, and all that its library exports apart from f is a marker.
build() {
  folder=$1.$linker
  shift
  mkdir $folder
  gcc -shared -fPIC -nostdlib -fuse-ld=$linker -Wl,-soname,libx.so f.c "$@" -o $folder/libx.so
  gcc -fuse-ld=$linker caller.c $folder/libx.so -o caller-$folder
  "$PROGRAM" show $folder | sed -n '/^exports  f/d; s/^exports  //p' > markers-$folder
}

for linker in $linkers; do
  build plain
  build plain-weak weak.c
  build versioned -Wl,--version-script=versions
  build versioned-weak weak.c -Wl,--version-script=versions
done

# Takes two builds. As files and as folders, they have to pass with just the lost markers listed.
check() {
  LD_LIBRARY_PATH=$2 ./caller-$1
  while read -r marker weak; do
    cut -d ' ' -f 1 markers-$2 | grep -qxF $marker ||
      echo "removed  $marker${weak:+ $weak} (marker)"
  done < markers-$1 > lost

  expect_exit 0 "$PROGRAM" compare $1/libx.so $2/libx.so caller-$1 > report
  { cat lost; echo 'summary  0 exports removed, 0 added, 0 of 1 program affected'; } | diff - report
  cat report >> reports

  expect_exit 0 "$PROGRAM" compare $1 $2 caller-$1 > report
  {
    if [ -s lost ]; then echo "library  $1/libx.so -> $2/libx.so"; fi
    cat lost
    echo 'summary  1 library, 0 exports removed, 0 moved, 0 added, 0 of 1 program affected'
  } | diff - report
}

for old in $linkers; do
  for new in $linkers; do
    for kind in plain versioned; do
      check $kind.$old $kind.$new
      check $kind-weak.$old $kind.$new
      check $kind.$old $kind-weak.$new
    done
  done
done

# The builds really did lose markers.
grep -qxF 'removed  _end (weak) (marker)' reports
grep -qxF 'removed  _end@@V1 (weak) (marker)' reports
case $linkers in *bfd*gold) grep -qxF 'removed  __bss_start (marker)' reports ;; esac
case $linkers in lld*bfd*) grep -qxF 'removed  V1@@V1 (marker)' reports ;; esac

# LLVM's linker lets a program import a version's marker. The loader won't run it without one, so
# it has to be named.
case $linkers in lld*bfd*)
  echo 'extern char V1[]; char *marker = V1; int main(void) { return 0; }' > user.c
  gcc -fPIE -pie -fuse-ld=lld user.c versioned.bfd/libx.so -o user
  LD_LIBRARY_PATH=versioned.bfd ./user
  if LD_LIBRARY_PATH=versioned.lld ./user 2> /dev/null; then echo "it runs without V1"; exit 1; fi
  expect_exit 1 "$PROGRAM" compare versioned.bfd versioned.lld user > report
  grep -qxF 'affects  user: uses V1@V1' report
esac
