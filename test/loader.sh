#!/bin/sh
# Has the system's own loader judge `compare`, on every pair of builds that one function and two
# versions can make.
set -eu
. "$(dirname "$0")/common.sh"
need_gcc_and_glibc
find_linkers

# Each definition returns its own number, so a program's exit code says which one it got.
define() {
  case $1 in
    f) echo 'int f(void) { return 10; }' ;;
    f@) echo 'int own0(void) { return 10; } __asm__(".symver own0,f@");' ;;
    *V1) echo "int own1(void) { return 11; } __asm__(\".symver own1,$1\");" ;;
    *V2) echo "int own2(void) { return 12; } __asm__(\".symver own2,$1\");" ;;
  esac
}

# Takes the versions, in order, and then the exports. It skips builds that a linker would refuse.
build() {
  versions=$1
  shift
  case "$*" in "f "*@@* | *@@*@@*) return ;; esac
  case "$versions:$*" in :f@) return ;; esac

  # LLVM's linker is only needed for the plain f that it makes of an f@ beside an f@@V.
  case "$linker $*" in
    "lld f@ "*@@*) has ld.lld || return 0 ;;
    lld*) return ;;
  esac

  for version in V1 V2; do
    case "$*" in *$version*) case $versions in *$version*) ;; *) return ;; esac ;; esac
  done

  folder=$(echo builds/$linker $versions with "$@" | tr ' ' -)
  mkdir -p "$folder"
  echo 'int puts(const char *); int uses_libc(void) { return puts(""); }' > library.c
  for export in "$@"; do
    define "$export" >> library.c
    touch "$folder/exports-$(echo "$export" | tr -s @ | sed 's/@$//')"
  done

  for version in $versions; do echo "$version { local: own*; };"; done > script
  gcc -shared -fPIC -fuse-ld=$linker library.c -Wl,-soname,libx.so \
    ${versions:+-Wl,--version-script=script} -o "$folder/libx.so"
}

for order in "" V1 V2 "V1 V2" "V2 V1"; do
  for plain in "" f f@; do
    for one in "" f@V1 f@@V1; do
      for two in "" f@V2 f@@V2; do
        for linker in bfd lld; do build "$order" $plain $one $two; done
      done
    done
  done
done

# Each program is named for what it imports.
echo 'int f(void); int main(void) { return f(); }' > program.c
gcc program.c builds/bfd-with-f/libx.so -o f
gcc program.c builds/bfd-V1-with-f@@V1/libx.so -o f@V1
gcc program.c builds/bfd-V2-with-f@@V2/libx.so -o f@V2
programs="f f@V1 f@V2"

# A build's folder gets a file for each program that runs with it, which says what it got.
for folder in builds/*; do
  for program in $programs; do
    code=0
    LD_LIBRARY_PATH=$folder "./$program" 2> /dev/null || code=$?
    case $code in
      10) echo f > "$folder/$program" ;;
      11) echo f@V1 > "$folder/$program" ;;
      12) echo f@V2 > "$folder/$program" ;;
    esac
  done
done

wrong=0 broken=0
complain() { echo "$old -> $new: $program $1"; wrong=$((wrong + 1)); }

for old in builds/*; do
  for new in builds/*; do
    code=0
    report=$("$PROGRAM" compare "$old/libx.so" "$new/libx.so" $programs) || code=$?
    for program in $programs; do
      case $code$report in 1*"affects  $program: "*) is_named=true ;; *) is_named=false ;; esac
      if [ "$old" = "$new" ] && $is_named; then complain "is named, though nothing changed"; fi
      [ -f "$old/$program" ] || continue
      if [ ! -f "$new/$program" ]; then
        broken=$((broken + 1))
        $is_named || complain "stops running, and isn't named"
      elif [ ! -f "$new/exports-$program" ]; then
        # It runs on a stand-in. That's harmless if a plain f has only gained a version, which it
        # can't have if it was an f@.
        read -r got < "$old/$program"
        case "$got $old-" in "f "*-f-*) continue ;; esac
        if [ ! -f "$new/exports-$got" ]; then
          $is_named || complain "used $got, which is removed, and isn't named"
        fi
      fi
    done
  done
done

echo "$broken programs were broken by a new build, and $wrong verdicts were wrong"
[ $broken -gt 0 ] && [ $wrong = 0 ]
