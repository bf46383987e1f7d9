// The sample files: two builds of a library, and two programs that use it.
import cli
import ./builder { Blueprint }
import ./image { Target }
import ./machine { Machine }
import ./region { ByteOrder, Layout, WordSize }

pub table SampleTarget | word_size: WordSize | order: ByteOrder | machine: Machine {
  le32                 | :bits32             | :little          | :i386
  le64                 | :bits64             | :little          | :x86_64
  be32                 | :bits32             | :big             | :powerpc
  be64                 | :bits64             | :big             | :powerpc64
}

pub SampleTarget is cli.Cli

pub fn SampleTarget.target(self) -> Target {
  Target { layout: Layout { word_size: @word_size, order: @order }, machine_code: @machine.code }
}

// Returns each file's name and contents.
pub fn files(sample: SampleTarget) -> List<(Text, List<u8>)> {
  old_library = Blueprint { soname: "libdemo.so.1", needed: ["libc.so.6"] }
  new_library = Blueprint {
    soname: "libdemo.so.1",
    needed: ["libc.so.6", "libm.so.6"],
    runpath: "/home/builder/demo_plugins",
  }

  viewer = Blueprint { needed: ["libdemo.so.1"], rpath: "/home/builder/demo/.libs" }
  converter = Blueprint { needed: ["libdemo.so.1"] }

  target = sample.target()
  [
    ("libdemo-old.so", builder.build(target, old_library)),
    ("libdemo-new.so", builder.build(target, new_library)),
    ("viewer", builder.build(target, viewer)),
    ("converter", builder.build(target, converter)),
  ]
}
