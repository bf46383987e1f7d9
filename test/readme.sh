#!/bin/sh
# Runs the examples in README.md in order, and checks that each prints what's shown.
set -eu

elfreq() { "$PROGRAM" "$@"; }

# An example is an indented block that begins with a prompt.
sed -n '/^    \$ /,/^$/s/^    //p' "$(dirname "$0")/../README.md" > shown
[ -s shown ]

mkdir empty
sed -n 's/^\$ //p' shown | while read -r command; do
  echo "\$ $command"
  (cd empty && eval "$command") 2>&1 || true  # Some of the examples are meant to fail.
done | diff shown -
