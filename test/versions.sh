#!/bin/sh
# A dropped version has to fail the comparison, whichever linker made each file. GNU's linkers also
# export a marker such as V2@@V2 for each version, and LLVM's doesn't.
set -eu
. "$(dirname "$0")/common.sh"
need_gcc_on_linux
find_linkers

echo 'int f(void) { return 1; }' > f.c
echo 'int f(void); int g(void) { return f(); }' > g.c

# With no soname, each file's base entry holds its own file name, so no two are alike.
link() {
  name=$1
  echo "$2" > script
  shift 2
  gcc -shared -fPIC -nostdlib -fuse-ld=$linker -Wl,--version-script=script "$@" -o $name.$linker
}

v1='V1 { global: f; local: *; };'
for linker in $linkers; do
  link none '{ global: f; local: *; };' f.c
  link one "$v1" f.c
  link two "$v1 V2 { } V1;" f.c
  link before "$v1 Z { }; V2 { };" f.c
  link after "$v1 Y { }; V3 { };" f.c
  link needs-v1 '{ global: g; local: *; };' g.c one.$linker
  link needs-none '{ global: g; local: *; };' g.c none.$linker
  link namesake "$v1 libx { };" f.c -Wl,-soname,libx
  link named "$v1" f.c -Wl,-soname,libx
done

# Takes OLD, NEW, the exit code and the values of the `version` lines.
check() {
  expect_exit $3 "$PROGRAM" compare $1 $2 > report
  actual=$(echo $(sed -n 's/^version  //p' report))
  [ "$actual" = "$4" ] || { echo "$1 -> $2 gave $actual, and not $4"; exit 1; }
}

for old in $linkers; do
  for new in $linkers; do
    check two.$old one.$new 1 "-V2"
    check before.$old after.$new 1 "-Z -V2 +Y +V3"
    check one.$old none.$new 1 "-V1"
    check none.$old one.$new 0 "+V1"
    check needs-v1.$old needs-none.$new 0 ""
    check namesake.$old named.$new 1 "-libx"
  done

  check one.$old two.$old 0 "+V2"
  check two.$old one.$old 1 "-V2"
  if [ $old = lld ]; then
    printf 'version  -V2\nsummary  0 exports removed, 0 added\n'
  else
    printf 'version  -V2\nremoved  V2@@V2 (marker)\nsummary  0 exports removed, 0 added\n'
  fi | diff - report
done

# A library with no soname is known by its file's name. When it first gains versions, the loader
# stops a program that needs another from it, which it only warned of before.
linker=bfd
mkdir first old new bin
link first/libx "$v1" f.c
link old/libx '{ global: f; local: *; };' f.c
link new/libx 'V2 { g; };' f.c
for build in first old new; do mv $build/libx.bfd $build/libx.so; done
link bin/by-name '{ global: g; local: *; };' g.c -Lfirst -lx
link bin/by-path '{ global: g; local: *; };' g.c first/libx.so
cp needs-v1.bfd bin/other

for file in /libx.so ""; do
  check "old$file" "new$file bin" 1 "+V2"
  grep ^affects report > named
  printf 'affects  bin/%s.bfd: needs the version V1\n' by-name by-path | diff - named
  check "old$file" "first$file bin" 0 "+V1"
done
