#!/bin/sh
# Runs the built program, $PROGRAM, in an empty folder.
set -eu
. "$(dirname "$0")/common.sh"

"$PROGRAM" --help | grep -q usage
"$PROGRAM" show "$PROGRAM" | grep -q '^target .*-endian'

# A pipe can be read, an endless device is refused at once, and neither can be edited.
"$PROGRAM" samples . > /dev/null
cat viewer | "$PROGRAM" show /dev/stdin | grep -q '^imports  demo_draw$'
"$PROGRAM" show /dev/zero 2>&1 | grep -q 'not an ELF file'
mkfifo pipe
expect_exit 2 timeout 20 "$PROGRAM" shorten pipe /usr/lib 2> error
grep -q "it's a pipe" error
"$PROGRAM" shorten /dev/null /usr/lib 2>&1 | grep -q 'or a device'

# A report that's lost is trouble, whatever the verdict was. A slow reader isn't.
if [ -c /dev/full ]; then
  for arguments in "compare libdemo-old.so libdemo-new.so" "compare viewer viewer" "show viewer" \
    "samples more"; do
    expect_exit 2 "$PROGRAM" $arguments > /dev/full 2> error
    grep -q '^elfreq: standard output: ' error
  done
fi

{ "$PROGRAM" show $(yes viewer | head -n 600) && echo done; } |
  { sleep 3; tail -n 1; } | grep -qx done

# A file's name and a new path needn't be UTF-8.
odd=$(printf 'caf\351')
mv viewer "$odd"
"$PROGRAM" shorten "$odd" "/$odd"
"$PROGRAM" show "$odd" > listing
grep -qxF 'file     caf\xe9' listing
grep -qxF 'rpath    /caf\xe9' listing

# `samples` writes names as the other commands do, so each is one line.
"$PROGRAM" samples "$odd$(printf '\nb')" | head -n 1 | grep -qxF 'caf\xe9\x0ab/libdemo-old.so'
