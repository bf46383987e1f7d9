# Reviews

## 2027-01-07, at ddbd2e3

Tried, with nothing found but what's below:
- `show` on 2,403 system files, Go's programs, debugging files, pipes, links, cut files and odd names.
- 9,881 comparisons of packages, in which `f` changes its versions or moves, judged by glibc's loader.
- A change among the three linkers, against programs and libraries from each that refer to `_end`.
- `shorten` at each edge of a shared ending, through links, and three at once. 3,000 damaged
  libraries caused no panic and no stray write.
- 10,000 changed libraries against 10,000 programs, which take 23 s.

A folder that may not be read wasn't tried, since the review ran as root.

### Bugs

Both involve `f@`, which is how GNU ld keeps an old `f` for the programs that were linked before the
library had versions. Both use these files, with glibc 2.36:

    echo 'V1 {}; V2 {};' > v
    echo 'int f(void) { return 1; }' > plain.c
    echo 'int f1(void) { return 1; } __asm__(".symver f1,f@,remove");' > compat.c
    echo 'int f2(void) { return 2; } __asm__(".symver f2,f@@V2,remove");' > f2.c
    echo 'int f(void); int main(void) { return f(); }' > prog.c
    lib() { d=$1; shift; mkdir $d; gcc -shared -fPIC -Wl,-soname,libx.so "$@" -o $d/libx.so; }
    lib first plain.c
    lib old compat.c f2.c -Wl,--version-script=v
    lib new f2.c -Wl,--version-script=v
    lib plain plain.c -Wl,--version-script=v
    lib retired compat.c -Wl,--version-script=v
    gcc prog.c first/libx.so -o prog
    gcc prog.c new/libx.so -o prog2

**1. Dropping `f@` from beside `f@@V2` isn't reported, and its user silently runs other code.**
- Input: `elfreq compare old/libx.so new/libx.so prog`, or the same with the folders.
- Right answer: a `removed` line, `prog` named, and exit code 1. OLD exports two different functions,
  which `show` lists as `f` and `f@@V2`, and NEW has only the second. `prog` returns 1 with OLD and 2
  with NEW. SPEC.md says that a removed export is always reported, and NOTES.md that such a program
  is affected "even if another takes its place". With `f@V1` for `f@`, that's just what's printed.
  NOTES.md does let `f@@V` keep a plain `f`, but here no export has gained a version: one has gone.
- It did: `summary  0 exports removed, 0 added, 0 of 1 program affected`, and exit code 0.

**2. Retiring `f` to `f@` isn't reported, though it can stop a program from running.**
- Input: `elfreq compare plain/libx.so retired/libx.so prog2`.
- Right answer: a line for `f`, `prog2` named, and exit code 1. `prog2` imports `f@V2`, and runs with
  OLD's plain `f`, as NOTES.md says. With NEW it stops with "undefined symbol: f, version V2", and no
  new program can link to `f` either. With `f@V1` for `f@`, `f` is removed and `prog2` is named.
- It did: `summary  0 exports removed, 0 added, 0 of 1 program affected`, and exit code 0.

### For the owner to decide

These follow the rules as they're written, or lie outside them. Each was tried.

Exit code 0, though a program breaks:
1. **A leftover library hides the new one.** NEW has the old `libx.so.1.0` beside a `libx.so.1.1`
   that drops `f`, as after installing over an earlier build. The same path wins, so the old file is
   compared with its copy, and the other is only listed as new. ldconfig links to 1.1.
2. **A move can be undone unnoticed.** One release moves `f` from liba to libcore, and the next drops
   liba's need of libcore. That prints only `needs    -libcore.so`, and a program that needs just
   liba and uses `f` isn't named.
3. **A library that's rebuilt as a PIE program passes,** if it keeps its soname and exports. glibc
   refuses to load it.
4. **A real function `foo@@foo` is a marker.** LLVM's linker can make one. If NEW drops it, keeps the
   version and is made by GNU ld, the real marker takes its place. Then there's no line at all, a
   supplied caller isn't named, and it crashes.

Left out without a word:

5. **A plugin with no soname and no `.so` in its name,** such as `addon.node`, isn't compared between
   folders, so its removed exports give exit code 0.
6. **A program that uses a copied variable by its second name** isn't named when that name goes, if
   it has no version and GNU ld linked it. The removal is reported, and the program still ran.

A false alarm, or a refusal:

7. **A library with no soname is blamed for other libraries' versions.** If `plug.so` drops V1, a
   program that only needs V1 from `libother.so` gets "needs the version V1". If it drops a plain
   `malloc`, `ls` gets "uses malloc@GLIBC_2.2.5". Neither line has a caveat.
8. **A program that imports a removed marker gives exit code 1,** where the ticket says to compare as
   if there were no markers. That's NOTES.md's first open question. The program does stop running.
9. **A debugging file that keeps its library's program headers is called damaged,** and so would stop
   a whole package's comparison. This one was made by hand, as eu-strip is believed to make them for
   RPM packages. eu-strip wasn't at hand. Those from GNU's and LLVM's objcopy are read well.

## 2027-01-07, second review, at cd481a6

The code is as the first review found it, so its two bugs are still there. Tried, with nothing found
but what's below:
- Files and folders that may not be read, listed or entered, in OLD and among the programs.
- 6,000 drawn packages against a separate model of the packages ticket, for partners, ties, targets,
  cycles of needs, the order of lines and the summary.
- 8,000 packages with two possible keepers, with and without a soname, judged by glibc's loader.
- `show`, `shorten` and stripping on 213 C++ builds, from three linkers and many of their options.
  `show` and `shorten` on Rust's output, and on Go's for other systems and machines.
- `shorten` with odd paths, closed output, a write cut short, a running program and a 5 GB file.
- A tree 1,500 deep, and 3,000 operands with only 32 descriptors.
- 1,000 libraries that each drop the same 1,000 weak names, against 1,000 programs that define them
  too. That takes 19 s, and 1 s for 100 names.

### Bug

**When a library with no soname first gains versions, a program that it stops isn't named.** It's
rare, since the program has to come from another build that had versions. With glibc 2.36:

    echo 'int puts(const char *); int f(void) { return puts("ran") < 0; } void g(void) {}' > x.c
    echo 'int f(void); int main(void) { return f(); }' > prog.c
    echo 'V1 { f; };' > v1; echo 'V2 { g; };' > v2
    mkdir first old new
    gcc -shared -fPIC x.c -Wl,--version-script=v1 -o first/libx.so
    gcc -shared -fPIC x.c -o old/libx.so
    gcc -shared -fPIC x.c -Wl,--version-script=v2 -o new/libx.so
    gcc prog.c -Lfirst -lx -o prog

- Input: `elfreq compare old/libx.so new/libx.so prog`, or the same with the folders.
- Right answer: `affects  prog: needs the version V1`, and exit code 1. `prog` needs V1 from
  `libx.so`. It runs with OLD, after a warning, and with NEW it stops with "version `V1' not found".
  NOTES.md says, with no exception: "If OLD has no versions and NEW has some, then NEW has to define
  each one that the program needs from it." With `-Wl,-soname,libx.so`, that's just what's printed.
- It did: `summary  0 exports removed, 1 added, 0 of 1 program affected`, and exit code 0.

### For the owner to decide

These follow the rules as they're written, or lie outside them. Each was tried. The numbers go on
from the first review's, and in each group the likeliest comes first.

Exit code 0, though a program breaks or runs other code:

10. **A move passes when the loader can't find the keeper.** A program finds liba by its own
    RUNPATH, and `f` moves to libcore in the same folder. A RUNPATH doesn't apply to liba's needs,
    so the program no longer starts. README.md does say that search paths are ignored.
11. **A stale soname link passes.** NEW has `libx.so.1.1`, but `libx.so.1` still points to the 1.0
    that's gone. Links are skipped, so there's no line, and the program doesn't start.
12. **A variable that grows or becomes thread-local passes,** though the symbol table shows both.
    The loader warns of the first, which README.md names. With the second, the program silently
    reads a wrong value.
13. **A library can vanish without a line.** OLD has `a/libx.so` and `b/libx.so`, with the same
    soname and exports, as two plugins may. NEW has only the first, which is the partner of both.
14. **A program that imports a plain `f` can get another version.** If `f@@V2` becomes `f@V2` beside
    a new `f@@V3`, and V1 is the first version, it now runs V3's code and isn't named.
15. **The keeper that's named may not be the one that the loader uses.** `f@@V1` moves to the second
    library needed, and the first has a plain `f` of its own. Programs run that one.
16. **Two kinds of need are never shown or compared.** One is a filter (`ld -F libgone.so`), without
    which the program doesn't start. The other is a needed version that no symbol has, such as
    GLIBC_ABI_DT_RELR.

A program that isn't named, though the exit code is 1:

17. **One that needs a library with no soname,** by its file name, when the library's target changes.
18. **One whose relocations are in Android's packed form.** Its copy of a removed variable is taken
    for an export of its own. glibc can't run such a program anyway.

A false alarm, or a refusal:

19. **A move to a library with no soname is a removal,** and names a program that still runs.
20. **A link stub from `llvm-ifs` is called damaged,** since it has no program headers. One in NEW
    stops the whole package's comparison.

Editing:

21. **Every hard link changes.** After `cp -al old new`, shortening NEW's file edits OLD's too.
22. **After a write is cut short, the second run can leave most of the build path in the file.** It
    sets the path and exits with 0, but `strings` still finds `ilder/secret/build/lib`.
