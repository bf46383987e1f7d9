# Notes

## Rules that must always hold
1. Every export that an old library loses is reported, `f@` included. It's reported as removed, or
   as moved if a library that the partner needs, directly or not, defines it.
2. An undefined symbol never counts as provided.
3. A supplied program is named if it uses a removed symbol, or loses a function or variable to a
   dropped need within the package. Needs are followed with two limits. They only lead from and to
   libraries that have a soname. And twins are tried one at a time, so a program isn't named while
   another library's leftover still leads it to the symbol.
4. A version that the new build drops is always reported, and fails the comparison, whichever linker
   made the files.
5. No library fails the comparison for its markers alone, and any other export is reported and
   counted just as if markers were ordinary exports.
6. A library with a partner's folder, soname and target never goes uncompared.
7. Every program in a folder is checked, or else the exit code is 2.
8. A path edit changes only the path's bytes, and never the file's length, mode or capabilities. If
   it would alter another name, it's refused, and nothing is written.
9. A file whose tables don't make sense is reported as damaged. It never crashes the command.

## Other rules
These are the ones that neither SPEC.md nor README.md gives.

Reading
- Only the dynamic symbol table counts, since that's all that the loader sees.
- An export is defined, named, not local and not hidden or internal. Weak, GNU unique and protected
  symbols count, and so do markers.
- A program's copy of a library's variable is an import, and not an export. But a second name for
  it, with no version and no relocation of its own, is listed as an export. So is a copy whose
  relocation is in Android's packed form.
- Object files, archives and core files are refused if they're named. A static program, or a
  separate file of debugging symbols, has no imports. Without a dynamic section, which a static PIE
  does have, it's refused as OLD or NEW.
- A file is damaged if the names that its dynamic tables refer to add up to more than 16 times its
  size. Each of these counts once, without its terminator: a dynamic entry's name, a symbol's name
  (even a local one's) and its version's, a version definition's name (even the base entry's) and
  its parents', each library that versions are needed from, and each of those versions.
- It's also damaged if a hash table leads to more symbols than it counts, or if a table of
  relocations doesn't state its size or kind, or ends inside a record.
- Symbols are listed by name. A backslash, or a byte that isn't safe to print, is written as `\xNN`.
- `show` and `compare` go on past a file in their list that can't be read, and then exit with 2.
- A program or a library is read whole into memory, and any other file is refused by its first
  bytes. Both packages' libraries are held at once, and the programs are read one at a time.

Folders
- A link that's named on the command line is followed, even to a folder.
- Each hard link is a file of its own. A program that's named twice, or is in two named folders, is
  checked and counted twice.
- These each count as one unreadable file: an ELF file of an unknown type, a file whose whole path
  is longer than the system allows, a subfolder that can't be listed, and a named folder that yields
  nothing. So an empty NEW exits with 2, but one with only programs doesn't.

Comparing
- The `version` lines come between the search paths and `removed`: first each `-`, and then each
  `+`, once and in its file's order. The summary doesn't count them.
- The entry that's flagged as the base isn't a version, and neither is one that's only needed from
  another library. A version that's named after the library is one.
- An export is added if the old build doesn't provide it. So an `f` or `f@` isn't added if OLD had
  either, or an `f@@V`. A marker provides and keeps as any export does, so `V1@@V1` keeps a plain
  `V1`.
- A target is a word size, a byte order and a machine. ABI flags, such as ARM's hard float, aren't
  part of it.

Naming a program
- A program that uses a removed symbol is named even if the use is weak, if it doesn't list the
  library as needed, or if it's built for another target. Its line says so, with the whole soname.
- A program that imports `f` with no version may get the library's first version of it, even a
  retired one, or the preferred one. It's affected if either is removed, even if another takes its
  place, or if the first becomes a later, retired one. It's also affected if an `f@@V` is retired,
  which harms no other program. An `f` or `f@` in NEW always serves it.
- The loader lets a plain `f` serve a program that imports `f@V`. So if that program needs the
  library, it's affected when NEW has neither `f@V` nor a plain `f`. An `f@` never serves it.
- `compare` may be stricter than glibc, and name a program that would still run. glibc lets a plain
  `f` serve `f@V1` while V1 is defined, and gives a plain import a retired first version.
- A program is affected if it needs a version from the library that OLD defines and NEW doesn't,
  even if it imports nothing in that version, or all of that has moved. If OLD has no versions and
  NEW has some, then NEW has to define each one that the program needs from it.
- Any program may be using a library that has no soname, so it's blamed for its own versions and
  plain exports whichever library the program needs them from. Only when it first gains versions is
  OLD's file name matched, with the last part of the path that the program needs. A link's name
  doesn't match, and another library with the same file name is taken for this one.
- If the soname or the target changes, every program that needs the old soname is affected.
- On a machine that src/machine.stet doesn't list, copies can't be recognized. So a program is also
  named if it defines a symbol that's lost, unless that's a marker of its own.
- A marker only affects a program if it's removed, and then it does even if a library that the
  partner needs has one of the same name.

Packages
- Each unreadable file in OLD and NEW is complained of, and then no program is read.
- A soname with no `.so` in it only matches the same soname.
- A partner for another target is still a partner, and the target is only preferred within one of
  the three rules. A shared partner's `added` lines are printed and counted for each pair.
- A twin stands in the partner's place for moves and programs. Its lines are counted again, even if
  the partner has the same, but the summary counts its old library once. A library with no soname is
  never a twin.
- A pair that only loses markers is printed, and one that only gains them is left out.

Moves
- A chain of needs that comes back to the partner's own soname ends there, so nothing moves to a
  leftover copy of the same library.
- A `moved` line names the keeper by its soname, and marks a weak export as `removed` does.
- A program is judged as if the partner still had its keepers' exports of each moved name. So a
  plain `f` that moves and becomes `f@@V2` serves an import of `f`, but not one of `f@V1`.
- If one version of a name moves and another is removed, a program that uses the removed one is
  named, even if the keeper has it as a retired version.

Dropped needs
- A program is named under each library that it lists and that drops the need, however far down. One
  that only loads a leftover indirectly isn't named under its twin if it would lose the import
  anyway.
- A need counts as dropped if it no longer leads to a library with that soname and target, even if
  it's still listed. A library with no partner drops all of its needs.
- An import also came from a dropped library if the loader fell back on it: on its first version for
  a plain `f`, or on its plain `f` for an `f@V` whose version is needed from a library in OLD. A
  fallback in NEW makes up for that, but not for an export of just that version.
- Weak imports and copied variables count, and on an unknown machine so do a program's definitions.

Editing
- NEW-PATH replaces the whole colon-separated list. It may be empty, or as long as the old one.
- The rest of the old path is zeroed, up to any other name that's stored as its ending.
- An RPATH and a RUNPATH that are one string change together, and need no `--only`.
- Privileges are a reason to refuse for root too, and they're given before any other reason. But a
  file that's damaged or can't be opened for writing exits with 2, even if it's setuid. So does one
  whose attributes can't be listed, unless its file system has none.
- An edit is refused if sections keep their own names in the dynamic string table.
- If the write fails partway, the message says so.

Samples
- `samples` never replaces a file. It stops at the first name that's taken.
