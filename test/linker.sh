#!/bin/sh
# Tries the program on files from a real linker, in both word sizes, with each kind of hash table,
# and with and without section headers.
set -eu
. "$(dirname "$0")/common.sh"
need_gcc_on_x86_64

cat > old.c <<'END'
int counter = 1;
int kept(void) { return 1; }
int dropped(void) { return 2; }
END
echo 'int dropped(void); int kept(void) { return dropped(); }' > new.c
cat > versioned.c <<'END'
int counter = 1;
int first(void) { return 1; }
int second(void) { return 2; }
__asm__(".symver first,dropped@V1; .symver second,dropped@@V2");
END
echo 'V1 { global: counter; dropped; local: *; }; V2 { global: dropped; } V1;' > versions
echo 'int dropped(void) { return 1; }' > current.c
echo 'int first(void) { return 1; } __asm__(".symver first,dropped@V1");' > retired.c
echo 'V1 { global: dropped; local: *; };' > one-version
echo 'int dropped(void); int main(void) { return dropped(); }' > caller.c
echo 'extern int counter; int main(void) { return counter; }' > reader.c
cat > kinds.s <<'END'
.data
.globl unique, protected, hidden, internal, thread_local, indirect
.type unique, @gnu_unique_object
.protected protected
.hidden hidden
.internal internal
.weak weak
unique: protected: hidden: internal: weak: local: .byte 0
.section .tdata, "awT"
thread_local: .byte 0
.text
.type indirect, @gnu_indirect_function
indirect: ret
END

link() { gcc -m$bits -nostdlib -Wl,--hash-style=$hash "$@"; }
link_library() { link -shared -fPIC -Wl,-soname,libx.so.1 "$@"; }
link_program() { link -fno-pic -no-pie -Wl,-e,main "$@"; }

# Zeroes e_shoff.
drop_section_headers() {
  for file in "$@"; do
    head -c $((bits / 8)) /dev/zero | dd of="$file" bs=1 seek=$((24 + bits / 4)) conv=notrunc status=none
  done
}

# Compares the output of a command, from its third line on, with standard input.
expect_lines() {
  "$PROGRAM" "$@" | tail -n +3 > actual
  diff - actual || { echo "in $*, with $bits bits, $hash hash and sections $sections"; exit 1; }
}

check_show() {
  expect_lines show old.so <<'END'
soname   libx.so.1
exports  counter
exports  dropped
exports  kept
END
  printf 'needs    libx.so.1\nimports  dropped\n' | expect_lines show caller
  printf 'needs    libx.so.1\nimports  counter\n' | expect_lines show reader
  expect_lines show versioned.so <<'END'
soname   libx.so.1
exports  V1@@V1
exports  V2@@V2
exports  counter@@V1
exports  dropped@V1
exports  dropped@@V2
END
  printf 'needs    libx.so.1\nimports  dropped@V2\n' | expect_lines show versioned-caller
}

check_compare() {
  expect_exit 1 "$PROGRAM" compare old.so new.so caller reader > actual
  diff - actual <<'END'
removed  counter
removed  dropped
affects  caller: uses dropped
affects  reader: uses counter
summary  2 exports removed, 0 added, 2 of 2 programs affected
END
}

# Nothing is removed, so only a program that asks for no version makes the comparison fail.
check_retired_symbol() {
  link_library current.c -Wl,--version-script=one-version -o current.so
  link_library retired.c -Wl,--version-script=one-version -o retired.so
  link_program caller.c current.so -o current-caller
  "$PROGRAM" compare current.so retired.so current-caller > actual
  expect_exit 1 "$PROGRAM" compare current.so retired.so current-caller caller > actual
  diff - actual <<'END'
retired  dropped@@V1
affects  caller: uses dropped
summary  0 exports removed, 0 added, 1 of 2 programs affected
END
}

# glibc gives `caller` the retired dropped@V1, but only while V1 is the library's first version.
check_first_version() {
  echo 'V0 { }; V1 { global: dropped; local: *; };' > earlier-version
  link_library retired.c -Wl,--version-script=earlier-version -o later.so
  expect_exit 1 "$PROGRAM" compare retired.so later.so current-caller caller > actual
  diff - actual <<'END'
version  +V0
affects  caller: uses dropped
summary  0 exports removed, 0 added, 1 of 2 programs affected
END
}

# Both builds export a plain `dropped`, but the loader won't start the program without V1.
check_dropped_version() {
  echo 'V1 { };' > only-v1
  echo 'V2 { };' > only-v2
  link_library current.c -Wl,--version-script=only-v1 -o with-v1.so
  link_library current.c -Wl,--version-script=only-v2 -o with-v2.so
  expect_exit 1 "$PROGRAM" compare with-v1.so with-v2.so current-caller caller > actual
  diff - actual <<'END'
version  -V1
version  +V2
removed  V1@@V1 (marker)
affects  current-caller: needs the version V1
summary  0 exports removed, 0 added, 1 of 2 programs affected
END
}

check_every_kind_of_export() {
  link_library kinds.s -Wl,-z,noexecstack -o kinds.so
  link_library -x c /dev/null -o empty.so
  expect_exit 1 "$PROGRAM" compare kinds.so empty.so > actual
  diff - actual <<'END'
removed  indirect
removed  protected
removed  thread_local
removed  unique
removed  weak (weak)
summary  5 exports removed, 0 added
END
}

# The linker stores the version's name, V2, as the end of the search path.
check_shared_version_name() {
  link_library versioned.c -Wl,--version-script=versions,-rpath,/build/V2 -o shared.so
  cp shared.so untouched.so
  expect_exit 1 "$PROGRAM" shorten shared.so /usr/lib 2> error
  grep -q 'would alter the name V2' error
  cmp shared.so untouched.so

  # A program has no symbol of that name, so only its version table refers to it.
  link_program caller.c shared.so -Wl,-rpath,/build/V2 -o shared-caller
  expect_exit 1 "$PROGRAM" shorten shared-caller /usr/lib 2> error
  grep -q 'would alter the name V2' error
}

# No relocation refers to `kept`, and GNU's hash table doesn't count it, since nothing is exported.
check_unused_import() {
  echo 'int main(void) { return 0; }' > idle.c
  link_program idle.c -Wl,--no-as-needed old.so -Wl,-u,kept,-rpath,/build/kept -o unused
  drop_section_headers unused
  cp unused untouched
  expect_exit 1 "$PROGRAM" shorten unused /usr/lib 2> error
  grep -q 'would alter the name kept' error
  cmp unused untouched
}

# The program only finds its library after the edit, which a hard link to it sees too.
check_edited_program_runs() {
  mkdir lib
  gcc -shared -fPIC -Wl,-soname,libx.so.1 old.c -o lib/libx.so.1
  gcc caller.c lib/libx.so.1 -Wl,-rpath,/home/builder/leftover -o program
  ln program alias
  cp program original
  if ./program 2> error; then exit 1; fi
  grep -q 'libx.so.1' error

  "$PROGRAM" shorten program '$ORIGIN/lib'
  expect_exit 2 ./alias  # This is what dropped() returns.
  [ "$(wc -c < program)" = "$(wc -c < original)" ]
  [ "$(cmp -l program original | wc -l)" = 22 ]  # Every byte of the old path differs.
  if grep -q leftover program; then exit 1; fi
}

for bits in 32 64; do
  for hash in gnu sysv; do
    link_library old.c -o old.so
    check_unused_import
    link_library new.c -o new.so
    link_program caller.c old.so -o caller
    link_program reader.c old.so -o reader
    link_library versioned.c -Wl,--version-script=versions -o versioned.so
    link_program caller.c versioned.so -o versioned-caller
    for sections in kept dropped; do
      if [ $sections = dropped ]; then drop_section_headers *.so *caller reader; fi
      check_show
      check_compare
    done
    check_retired_symbol
    check_first_version
    check_dropped_version
    check_every_kind_of_export
    check_shared_version_name
  done
done
check_edited_program_runs
