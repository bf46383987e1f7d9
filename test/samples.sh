#!/bin/sh
# Has readelf read the sample files, so that the writer and the reader can't share a mistake.
set -eu
. "$(dirname "$0")/common.sh"
has readelf || skip "there's no readelf"
export LC_ALL=C

for target in le32 le64 be32 be64; do
  "$PROGRAM" samples $target --target $target > /dev/null
  readelf --all --wide $target/* > listing 2> warnings
  diff /dev/null warnings
  grep -qF 'Library soname: [libdemo.so.1]' listing
  grep -qF 'Shared library: [libm.so.6]' listing
  grep -qF 'Library runpath: [/home/builder/demo_plugins]' listing
  grep -qF 'Library rpath: [/home/builder/demo/.libs]' listing
  grep -q 'GLOBAL DEFAULT  ABS demo_render' listing
  grep -q 'GLOBAL DEFAULT  UND demo_draw' listing
done
