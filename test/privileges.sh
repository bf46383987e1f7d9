#!/bin/sh
# Tries `shorten` on a real file system, where a write can strip a file's privileges.
set -eu
. "$(dirname "$0")/common.sh"

"$PROGRAM" samples . > /dev/null
fresh_copy() { rm -f program; cp viewer program; chmod "$1" program; }

expect_refusal() {
  before=$(ls -l program)
  expect_exit 1 "$PROGRAM" shorten program /usr/lib 2> error
  grep -q "it has $1, " error
  cmp program viewer
  [ "$(ls -l program)" = "$before" ]
}

fresh_copy 4755
expect_refusal setuid

# Only root or a member of the file's group can set this bit.
fresh_copy 2755
if [ -g program ]; then
  expect_refusal setgid
  fresh_copy 6755
  expect_refusal "setuid and setgid"
fi

# Only root can set capabilities, and only on a file system that has extended attributes.
fresh_copy 755
PATH=$PATH:/usr/sbin:/sbin
if setcap cap_net_raw=ep program 2> /dev/null; then
  expect_refusal capabilities
  getcap program | grep -q cap_net_raw
fi

if fresh_copy 1755 2> /dev/null; then
  "$PROGRAM" shorten program /usr/lib
  ls -l program | grep -q '^-rwxr-xr-t'
fi
