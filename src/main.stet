// The command: its options, its files and its exit codes.
import cli
import io
import settings
import system
import ./budget { Budget, CompareBudget }
import ./compare
import ./duplicates { Duplicates, DuplicateMessages }
import ./exports { Export, Exports, Misuse }
import ./jobs { Refused }
import ./keys { Collation }
import ./output { Sorted }
import ./spill { TempFiles }
import ./syntax { BadLine }

// Sorts every level of a nested translation file, or compares two.
data Options {
  file: cli.FileOrDash?,  // the file to sort, or else standard input
  out: cli.FileOrDash?,   // where to save the result, which for a sort may be the same file
  memory: Text = "64M",   // the most memory to use, from 4M up
  natural: Bool,          // put numbers in keys in order of their value, so item2 is before item10
  // report what changed from OLD to FILE, and exit with 3 if anything did
  compare: cli.FileOrDash?,
}

Options is cli.Cli {
  file as "FILE", out as "-o --out FILE", memory as "-m --memory SIZE", compare as "--compare OLD"
}

// Returns whether a comparison found any difference.
fn do_job(options: Options, memory: Int) -> Bool {
  require memory >= budget.min_memory

  collation: Collation = if options.natural { :natural } else { :bytewise }
  out = options.out?.path()
  if options.compare is none {
    jobs.sort_export(options.file?.path(), out, Budget.of(memory), collation)
    return false
  }

  both = Exports { older: Export.of(options.compare), newer: Export.of(options.file) }
  jobs.compare_exports(both, out, CompareBudget.of(memory), collation)
}

// Does the job, says what went wrong if anything did, and returns the exit code.
fn run(options: Options, memory: Int) -> u8 {
  require memory >= budget.min_memory

  // Exit codes 0 and 3 mean that all of the result was written, and all of the duplicates.
  claim if result is 0 | 3 { Duplicates.finish returned true }
  claim if result == 0 and options.compare is none { Sorted.save_or_print returned _ }
  claim if result == 0 and options.compare is not none { jobs.compare_exports returned false }
  claim if result == 3 { jobs.compare_exports returned true }

  differs = do_job(options, memory) catch e {
    _ = Duplicates.finish()
    return match e {
      BadLine(bad) => refuse("", bad)
      Refused(refused) => refuse("{refused.name}: ", refused.bad)
      Misuse(misuse) => io.report(2, "nestsort: {misuse.message}")
      io.Error(failure) => io.report(2, "nestsort: {failure}")
    }
  }

  // If standard error itself has failed, there's nowhere to say why.
  if not Duplicates.finish() { 2 } else if differs { 3 } else { 0 }
}

fn refuse(prefix: Str, bad: BadLine) -> u8 {
  message = "{prefix}line {bad.line}: {bad.mistake.message}"
  io.report(1, "nestsort: {system.unquoted_line(message)}")
}

fn main() -> u8 {
  options = cli.read<Options>("nestsort") catch e { return cli.report(e) }
  memory = settings.SizeBase.binary.parse_size(options.memory)
  if memory is not some(bytes) or bytes < budget.min_memory {
    return cli.report(cli.invalid("nestsort", "--memory has to be a size of at least 4M"))
  }

  temp_files = spill.temp_files(compare.file_count, io.temp_folder())
  with Duplicates = DuplicateMessages.new(), TempFiles = temp_files { run(options, bytes) }
}
