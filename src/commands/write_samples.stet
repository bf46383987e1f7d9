// The command `samples`, which writes tiny files to try the other commands on.
import io
import system
import ../outcome { complain, exit_ok, exit_trouble }
import ../report
import ../samples { SampleTarget }

// A file that's already there is never replaced, since it may be a real library.
pub fn write_samples(folder: Path, target: SampleTarget) -> u8 {
  {
    io.make_folders(folder)
    for (name, bytes) in samples.files(target) {
      path: Path = "{folder}/{name}"
      io.save_new(path, bytes)
      Console.print(report.escape(system.raw_name_bytes(path.display())))
    }
  } catch e {
    return complain(exit_trouble, e.unquoted())
  }

  exit_ok
}
