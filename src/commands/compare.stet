// The command `compare`, which takes either two files or two folders.
import cli
import ../inputs { was_listed }
import ../outcome { Trouble, trouble }
import ./compare/packages { compare_packages }
import ./compare/two_files { compare_files }

pub fn compare_operands(old_build: cli.File, new_build: cli.File, programs: [cli.File]) -> u8 {
  claim never panics except [prelude.Slice.sum]
  claim never uses files except [files.read]

  // Two files or two folders are compared against all the programs that were listed, and that
  // verdict is the result. There's no other.
  claim before compare_files(old_file, new_file, checked) {
    old_file == inputs.named(old_build)
      and new_file == inputs.named(new_build)
      and was_listed(programs, checked)
  }

  claim before compare_packages(old_folder, new_folder, checked) {
    old_folder == old_build and new_folder == new_build and was_listed(programs, checked)
  }

  claim succeeds == (compare_files returned _ or compare_packages returned _)
  claim if succeeds {
    compare_files returned result or compare_packages returned result
  }

  claim compare_files.calls.size + compare_packages.calls.size <= 1

  match (inputs.is_folder(old_build), inputs.is_folder(new_build)) {
    (false, false) =>
      compare_files(inputs.named(old_build), inputs.named(new_build), inputs.list(programs))
    (true, true) => compare_packages(old_build, new_build, inputs.list(programs))
    (true, false) => fail only_one_folder(old_build, new_build)
    (false, true) => fail only_one_folder(new_build, old_build)
  }
}

fn only_one_folder(folder: cli.File, other: cli.File) -> Trouble {
  trouble(inputs.named(folder), "it's a folder, but {other.text()} isn't")
}
