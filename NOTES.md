# Notes

## Rules that must always hold
1. Every export that an old library loses is reported, `f@` included. It's reported as removed, or
   as moved if a library that the partner needs, directly or not, defines it.
2. An undefined symbol never counts as provided.
3. A supplied program is named if it uses a removed symbol, or loses a function or variable to a
   dropped need within the package. Needs are followed with two limits. They only lead from and to
   libraries that have a soname. And twins are tried one at a time, so a program isn't named while
   another library's leftover still leads it to the symbol.
4. A version that the new build drops is always reported, and fails the comparison, whichever linker
   made the files.
5. No library fails the comparison for its markers alone, and any other export is reported and
   counted just as if markers were ordinary exports.
6. A library with a partner's folder, soname and target never goes uncompared.
7. Every program in a folder is checked, or else the exit code is 2.
8. A path edit changes only the path's bytes, and never the file's length, mode or capabilities. If
   it would alter another name, it's refused, and nothing is written.
9. A file whose tables don't make sense is reported as damaged. It never crashes the command.

## Other rules
Reading
- Only the dynamic symbol table counts, since that's all that the loader sees.
- An export is defined, named, not local and not hidden or internal. Weak, GNU unique and protected
  symbols count, and so do markers such as `V1@@V1` and `_end`.
- A program's copy of a library's variable is an import, and not an export. But a second name for
  it, with no version and no relocation of its own, is listed as an export.
- Object files, archives and core files are refused if they're named. A static program, or a
  separate file of debugging symbols, has no imports. Without a dynamic section, which a static PIE
  does have, it's refused as OLD or NEW.
- Toward the limit on overlapping names, each of these counts once: a dynamic entry's name, a
  symbol's name (even a local one's) and its version's, a version definition's name (even the base
  entry's) and its parents', each library that versions are needed from, and each of those versions.
  Terminators don't count.
- A hash table that leads to more symbols than it counts is damage.
- A table of relocations is damage if its size or kind isn't stated, or it ends inside a record.
- Symbols are listed by name. A backslash, or a byte that isn't safe to print, is written as `\xNN`.
- `show` and `compare` go on past a file in their list that can't be read, and then exit with 2.
- A program or a library is read whole into memory. Any other file is refused by its first bytes.

Folders
- A link that's named on the command line is followed, even to a folder.
- Pipes, sockets and devices in a folder are skipped. Each hard link is a file of its own.
- The only ELF files that are skipped are object and core files. One of an unknown type counts as
  unreadable.
- A subfolder that can't be listed counts as one unreadable file, and so does a named folder with
  nothing but skipped files. So an empty NEW exits with 2, but one with only programs doesn't.
- A file whose whole path is longer than the system allows can't be read.
- A program that's named twice, or is in two named folders, is checked and counted twice.

Comparing
- The `version` lines come between the search paths and `removed`: first each `-`, and then each
  `+`, once and in its file's order. The summary doesn't count them.
- The entry that's flagged as the base isn't a version, and neither is one that's only needed from
  another library. A version that's named after the library is one.
- A symbol that lost its version is removed: `f@V1` is only kept by another `f@V1`.
- `compare` may be stricter than glibc, and name a program that would still run. glibc lets a plain
  `f` serve `f@V1` while V1 is defined, and gives a plain import a retired first version.
- A target is a word size, a byte order and a machine. ABI flags, such as ARM's hard float, aren't
  part of it.
- A plain `f` is kept by `f`, `f@` or `f@@V`, but not by `f@V` alone. An `f@`, or a plain `f` that
  stood beside an `f@@V`, is only kept by `f` or `f@`.
- An `f` or `f@` isn't listed as added if OLD had either, or an `f@@V`.
- The loader lets a plain `f` serve a program that imports `f@V`. So if that program needs the
  library, it's affected when NEW has neither `f@V` nor a plain `f`. An `f@` never serves it.
- If `f@@V` becomes `f@V`, or `f` becomes `f@`, it's listed as `retired`, unless NEW has a plain `f`
  or an `f@@V` for new links. A retired `f@@V` affects only the programs that import `f` with no
  version.
- A program that imports `f` with no version may get the library's first version of it, even a
  retired one, or the preferred one. It's affected if either is removed, even if another takes its
  place, or if the first becomes a later, retired one. An `f` or `f@` in NEW always serves it.
- A program that uses a removed symbol is named even if the use is weak, if it doesn't list the
  library as needed, or if it's built for another target. Its line says so.
- A program is affected if it needs a version from the library that OLD defines and NEW doesn't,
  even if it imports nothing in that version. If OLD has no versions and NEW has some, then NEW has
  to define each one that the program needs from it. For that alone, a library with no soname is
  known by its file's name.
- If the soname or the target changes, every program that needs the old soname is affected.
- On a machine that src/machine.stet doesn't list, copies can't be recognized, so a program is also
  named if it defines a removed symbol, unless that's a marker of its own.
- "doesn't list SONAME as needed" has the whole soname on each line, however long it is.

Markers
- A marker is an export named `_end`, `_edata` or `__bss_start`, or named as its own version is.
- A lost marker's `removed` line ends with ` (marker)`. No other line has that ending, and a marker
  is never added, retired, moved or counted.
- A marker is lost by the same rule as any export, so `_end@@V1` is lost if NEW only has `_end`.
- A marker only affects a program if it's removed and the program imports it. That's so even if a
  library that the partner needs has one of the same name. Such a program makes the exit code 1.
- A marker still keeps an export that isn't one. So a plain `V1` isn't removed if it becomes
  `V1@@V1`, and isn't added if OLD had that.

Packages
- Each unreadable file in OLD and NEW is complained of, and then no program is read.
- A soname with no `.so` in it only matches the same soname.
- A partner for another target is still a partner, and the target is only preferred within one of
  the three rules. A shared partner's `added` lines are printed and counted for each pair.
- A twin stands in the partner's place for moves and programs. Its lines are counted again, even if
  the partner has the same, but the summary counts its old library once.
- A chain of needs that comes back to the partner's own soname ends there, so nothing moves to a
  leftover copy of the same library.
- A pair that only loses markers is printed, and one that only gains them is left out.
- A `moved` line names the keeper by its soname, and marks a weak export as `removed` does.
- A program is judged as if the partner still had its keepers' exports of each moved name. So a
  plain `f` that moves and becomes `f@@V2` serves an import of `f`, but not one of `f@V1`.
- If one version of a name moves and another is removed, a program that uses the removed one is
  named, even if the keeper has it as a retired version.
- A program that needs a dropped version is affected, even if all that it imports has moved.

Dropped needs
- A program is named under each library that it lists and that drops the need, however far down.
- Needs only lead to the first library with a soname. So if a later one in the same folder drops a
  need, a program that only loads it indirectly is named under that pair, unless it would lose the
  import anyway.
- A need counts as dropped if it no longer leads to a library with that soname and target, even if
  it's still listed. A library with no partner drops all of its needs.
- An import also came from a dropped library if the loader fell back on it: on its first version for
  a plain `f`, or on its plain `f` for an `f@V` whose version is needed from a library in OLD. A
  fallback in NEW makes up for that, but not for an export of just that version.
- Weak imports and copied variables count, and on an unknown machine so do a program's definitions.

Editing
- "In place" means the same file: the path's bytes are overwritten, so its links and owner stay.
- NEW-PATH replaces the whole colon-separated list. It may be empty, or as long as the old one.
- The rest of the old path is zeroed, up to any other name that's stored as its ending.
- An RPATH and a RUNPATH that are one string change together. If they're two, `--only` picks one.
- Privileges are a reason to refuse for root too, and they're given before any other reason. But a
  file that's damaged, can't be opened for writing or whose attributes can't be listed exits with 2,
  even if it's setuid.
- The sticky bit, other extended attributes and a file system that has none don't stop an edit.
- An edit is refused if sections keep their own names in the dynamic string table.
- If the write fails partway, the message says so, and running the command again sets the path.

Samples
- `samples` never replaces a file. It stops at the first name that's taken.
