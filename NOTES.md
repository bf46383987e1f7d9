# Notes

## Open questions
- **May an `affects` line leave out a very long soname?** Taken as no, since those lines are to stay
  as they are. But "doesn't list SONAME as needed" repeats it for each lost symbol, and the limit on
  names counts it once. So a crafted OLD with a soname of a million bytes, and a crafted program
  with 40,000 such imports, make `compare` print 40 GB. The alternative is to say "the library".
- **Should a setuid file that the user can't write exit with 1?** Taken as no: `shorten` opens the
  file before it looks for any reason to refuse, so that's "can't be written", which exits with 2.

## Rules that must always hold
1. A removed export is always reported.
2. An undefined symbol never counts as provided.
3. Every supplied program that uses a removed symbol is named.
4. A path edit never alters another name. If it would, it's refused, and nothing is written.
5. A successful edit leaves the file's length, and every byte outside the path, unchanged.
6. A file whose tables don't make sense is reported as damaged. It never crashes the command.
7. `shorten` never changes a file's mode or capabilities.
8. A version that the new build drops is always reported, and fails the comparison, whichever linker
   made the files.

## Other rules
Reading
- Only the dynamic symbol table counts, since that's all that the loader sees.
- An export is defined, named, not local and not hidden or internal. Weak, GNU unique and protected
  symbols count, and so do markers such as `V1@@V1` and `_end`.
- A program's copy of a library's variable is an import, and not an export. But a second name for
  it, with no version and no relocation of its own, is listed as an export.
- Object files, archives and core files are refused. A static program, or a separate file of
  debugging symbols, has no imports. Without a dynamic section, which a static PIE does have, it's
  refused as OLD or NEW.
- Toward the limit on overlapping names, each of these counts once: a dynamic entry's name, a
  symbol's name (even a local one's) and its version's, a version definition's name (even the base
  entry's) and its parents', each library that versions are needed from, and each of those versions.
  Terminators don't count.
- A hash table that leads to more symbols than it counts is damage.
- A table of relocations is damage if its size or kind isn't stated, or it ends inside a record.
- Symbols are listed by name. A backslash, or a byte that isn't safe to print, is written as `\xNN`.
- `show` and `compare` go on past a file in their list that can't be read, and then exit with 2.
- A program or a library is read whole into memory. Any other file is refused by its first bytes.

Comparing
- The `version` lines come between the search paths and `removed`: first each `-`, and then each
  `+`, once and in its file's order. The summary doesn't count them, but it does count a marker
  such as `V2@@V2`, which GNU's linker exports and LLVM's doesn't.
- The entry that's flagged as the base isn't a version, and neither is one that's only needed from
  another library. A version that's named after the library is one.
- A symbol that lost its version is removed: `f@V1` is only kept by another `f@V1`.
- `compare` may be stricter than glibc, and name a program that would still run. glibc lets a plain
  `f` serve `f@V1` while V1 is defined, and gives a plain import a retired first version.
- A target is a word size, a byte order and a machine. ABI flags, such as ARM's hard float, aren't
  part of it.
- An export that had no version is kept by `f` or `f@@V`, but not by `f@V` alone.
- The loader lets a plain `f` serve a program that imports `f@V`. So if that program needs the
  library, it's affected when NEW has neither `f@V` nor a plain `f`.
- If `f@@V` becomes `f@V` and no other version takes its place, it's listed as `retired`. That
  affects only the programs that import `f` with no version.
- A program that imports `f` with no version may get the library's first version of it, even a
  retired one, or the preferred one. It's affected if either is removed, even if another takes its
  place, or if the first becomes a later, retired one. A plain `f` in NEW always serves it.
- A program that uses a removed symbol is named even if the use is weak, if it doesn't list the
  library as needed, or if it's built for another target. Its line says so.
- A program is affected if it needs a version from the library that OLD defines and NEW doesn't,
  even if it imports nothing in that version. If OLD has no versions and NEW has some, then NEW has
  to define each one that the program needs from it.
- If the soname or the target changes, every program that needs the old soname is affected.
- On a machine that src/machine.stet doesn't list, copies can't be recognized, so a program is also
  named if it defines a removed symbol.

Editing
- "In place" means the same file: the path's bytes are overwritten, so its links and owner stay.
- NEW-PATH replaces the whole colon-separated list. It may be empty, or as long as the old one.
- The rest of the old path is zeroed, up to any other name that's stored as its ending.
- An RPATH and a RUNPATH that are one string change together. If they're two, `--only` picks one.
- Privileges are a reason to refuse for root too, and they're given before any other reason. But a
  file that's damaged, can't be opened for writing or whose attributes can't be listed exits with 2.
- The sticky bit, other extended attributes and a file system that has none don't stop an edit.
- An edit is refused if sections keep their own names in the dynamic string table.
- If the write fails partway, the message says so, and running the command again sets the path.

Samples
- `samples` never replaces a file. It stops at the first name that's taken.
