// The sample files: two builds of a library, and two programs that use it.
import cli
import ./builder { Blueprint, PlannedSymbol }
import ./image { Target }
import ./machine { Machine }
import ./region { ByteOrder, Layout, WordSize }

pub table SampleTarget | word_size: WordSize | order: ByteOrder | machine: Machine {
  le32                 | :bits32             | :little          | :i386
  le64                 | :bits64             | :little          | :x86_64
  be32                 | :bits32             | :big             | :powerpc
  be64                 | :bits64             | :big             | :powerpc64
}

pub SampleTarget is cli.Cli

pub fn SampleTarget.target(self) -> Target {
  Target { layout: Layout { word_size: @word_size, order: @order }, machine_code: @machine.code }
}

fn exported(name: Str) -> PlannedSymbol { PlannedSymbol { name } }
fn imported(name: Str) -> PlannedSymbol { PlannedSymbol { name, is_defined: false } }

fn old_library() -> Blueprint {
  Blueprint {
    soname: "libdemo.so.1",
    needed: ["libc.so.6"],
    symbols: [
      imported("malloc"),
      exported("demo_open"),
      exported("demo_draw"),
      exported("demo_plugins"),
    ],
  }
}

// This build still mentions demo_draw, but no longer defines it. Its export demo_plugins is stored
// as the end of the build path.
fn new_library() -> Blueprint {
  Blueprint {
    soname: "libdemo.so.1",
    needed: ["libc.so.6", "libm.so.6"],
    runpath: "/home/builder/demo_plugins",
    symbols: [
      imported("malloc"),
      imported("demo_draw"),
      exported("demo_open"),
      exported("demo_render"),
      exported("demo_plugins"),
    ],
  }
}

fn viewer() -> Blueprint {
  Blueprint {
    needed: ["libdemo.so.1"],
    rpath: "/home/builder/demo/.libs",
    symbols: [imported("demo_open"), imported("demo_draw")],
  }
}

fn converter() -> Blueprint {
  Blueprint { needed: ["libdemo.so.1"], symbols: [imported("demo_open")] }
}

// Returns each file's name and contents.
pub fn files(sample: SampleTarget) -> List<(Text, List<u8>)> {
  target = sample.target()
  [
    ("libdemo-old.so", builder.build(target, old_library())),
    ("libdemo-new.so", builder.build(target, new_library())),
    ("viewer", builder.build(target, viewer())),
    ("converter", builder.build(target, converter())),
  ]
}
