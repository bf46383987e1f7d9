# What the scripts in this folder share. Each one sources it, and it isn't run by itself.

skip() { echo "$1" > "$SKIP_FILE"; exit 0; }
has() { command -v "$1" > /dev/null; }

need_gcc_on_linux() {
  has gcc && [ "$(uname -s)" = Linux ] || skip "this needs gcc on Linux"
}

need_gcc_on_x86_64() {
  has gcc && [ "$(uname -sm)" = "Linux x86_64" ] || skip "this needs gcc on x86-64 Linux"
}

need_gcc_and_glibc() {
  has gcc && getconf GNU_LIBC_VERSION > /dev/null 2>&1 || skip "this needs gcc and glibc"
}

# Sets `linkers` to those of lld, bfd and gold that are installed, in that order. Rust's toolchain
# comes with a copy of LLVM's linker, so that's put on the PATH.
find_linkers() {
  for rust_tools in "$(rustc --print sysroot 2> /dev/null)"/lib/rustlib/*/bin/gcc-ld; do
    PATH=$PATH:$rust_tools
  done

  linkers=$(for linker in lld bfd gold; do
    if has ld.$linker; then echo $linker; fi
  done)
}

# A caller may redirect a command's errors, so failures are told on this copy of the script's own.
exec 3>&2

# Takes an exit code and a command, and ends the script unless the command exits with that code.
expect_exit() {
  expected_exit=$1 actual_exit=0
  shift
  "$@" 3>&- || actual_exit=$?
  [ $actual_exit = $expected_exit ] ||
    { echo "$* exited with $actual_exit, and not $expected_exit" >&3; exit 1; }
}
