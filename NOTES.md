# Notes

## Open questions
- **Does "in place" mean the same file, or only the same name?** Taken as the same file: the path's
  bytes are overwritten, so hard links and ownership stay. The price is that a power cut during that
  one small write can leave the path half written.
- **Is a symbol that lost its version "removed"?** Taken as yes: `f@V1` is only kept by another
  `f@V1`, since programs ask for it by that version.

## Rules that must always hold
1. A removed export is always reported.
2. An undefined symbol never counts as provided.
3. Every supplied program that uses a removed symbol is named.
4. A path edit never alters another name. If it would, it's refused, and nothing is written.
5. A successful edit leaves the file's length, and every byte outside the path, unchanged.
6. A damaged file is reported as damaged. It never crashes the command.
