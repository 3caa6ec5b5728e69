// The command: its options, its files and its exit codes.
import cli
import cores
import io
import settings
import system
import ./budget { Budget, CompareBudget }
import ./compare { Side }
import ./duplicates { Duplicates, Report }
import ./exports { Export, Exports, Misuse }
import ./keys { Collation }
import ./outline { Outline }
import ./output { Sorted }
import ./pairing { Outlines }
import ./sorter { Sorter }
import ./spill { TempFiles }
import ./stripes
import ./syntax { BadLine }
import ./watch { Input }

// Sorts every level of a nested translation file, or compares two.
data Options {
  file: cli.FileOrDash?,  // the file to sort, or else standard input
  out: cli.FileOrDash?,   // where to save the result, which for a sort may be the same file
  memory: Text = "64M",   // the most memory to use, from 4M up
  natural: Bool,          // put numbers in keys in order of their value, so item2 is before item10
  // report what changed from OLD to FILE, and exit with 3 if anything did
  compare: cli.FileOrDash?,
}

Options is cli.Cli {
  file as "FILE", out as "-o --out FILE", memory as "-m --memory SIZE", compare as "--compare OLD"
}

// A file that doesn't fit in memory is shared out among the cores. A smaller one is read in order.
fn sort(edit input: Input, memory: Budget, collation: Collation) -> Sorted {
  input.while_unchanged((edit source) => {
    if source.file is some(file)
        and edit source.watch is some(watch)
        and memory.suits_stripes(watch.size()) {
      return stripes.sort(file, watch.size(), edit watch.digest, memory, collation)
    }

    var whole = Sorter.new(memory, collation)
    whole.read((edit into) => source.read(edit into))
    whole.finish()
  })
}

fn run(options: Options, memory: Budget, collation: Collation) -> u8 {
  // Exit code 0 means that all of the result was written, and all of the report.
  claim if result == 0 {
    Sorted.save_or_print returned _ and Duplicates.finish returned true
  }

  cores.at_most(max(memory.stripes.workers, 1))
  out = options.out?.path()
  {
    var input = Input.open(options.file?.path(), out)
    sorted = sort(edit input, memory, collation)
    sorted.save_or_print(out, input.close())
  } catch e {
    _ = Duplicates.finish()
    return match e {
      BadLine(bad) => {
        io.report(1, "nestsort: line {bad.line}: {system.unquoted_line(bad.mistake.message)}")
      }
      io.Error(failure) => io.report(2, "nestsort: {failure}")
    }
  }

  // Standard error itself has failed, so there's nowhere to say why.
  if Duplicates.finish() { 0 } else { 2 }
}

fn outline_of(export: Export, side: Side, memory: CompareBudget, collation: Collation) -> Outline {
  Duplicates.name_file(export.name)
  sorted = {
    var input = Input.open(export.path)
    sort(edit input, memory.sort, collation)
  } catch BadLine(bad) {
    fail Refused { name: export.name, bad }
  }

  outliner = side.outliner(memory.sort.max_part, memory.limits)
  sorted.outline(outliner).finish(memory.limits.buffer_size)
}

// A mistake in one of the exports.
data Refused { name: Text, bad: BadLine }

// Returns whether anything differs.
fn compare_exports(
  exports: Exports,
  out: Path?,
  memory: CompareBudget,
  collation: Collation,
) -> Bool {
  // No report is begun until both exports have been accepted, and `out` has been found to be
  // neither.
  claim before io.save_or_print(_, _) {
    outline_of(side: :older) returned _ and outline_of(side: :newer) returned _
  }

  claim before io.save_or_print(saved, _) { Exports.check_output(out: saved) returned _ }
  claim if succeeds { io.save_or_print returned _ }

  exports.check_inputs()
  exports.check_output(out)
  outlines = Outlines {
    older: outline_of(exports.older, :older, memory, collation),
    newer: outline_of(exports.newer, :newer, memory, collation),
  }

  // The duplicates come before the report, and a name may have moved during the sorts.
  _ = Duplicates.finish()
  exports.check_output(out)
  var rest: Outlines? = outlines, differs = false
  io.save_or_print(out, add => {
    differs =
      compare.report(rest.take() else panic("it's written once"), collation, memory.limits, add)
  })

  differs
}

fn run_comparison(exports: Exports, out: Path?, memory: CompareBudget, collation: Collation) -> u8 {
  // Exit codes 0 and 3 mean that all of the report was written, and all of the duplicates.
  claim if result == 0 {
    compare_exports returned false and Duplicates.finish returned true
  }

  claim if result == 3 {
    compare_exports returned true and Duplicates.finish returned true
  }

  cores.at_most(max(memory.sort.stripes.workers, 1))
  differs = compare_exports(exports, out, memory, collation) catch e {
    _ = Duplicates.finish()
    return match e {
      Refused(refused) => {
        (name, message) = (refused.name, refused.bad.mistake.message)
        io.report(
          1,
          "nestsort: {system.unquoted_line("{name}: line {refused.bad.line}: {message}")}",
        )
      }
      Misuse(misuse) => io.report(2, "nestsort: {misuse.message}")
      io.Error(failure) => io.report(2, "nestsort: {failure}")
    }
  }

  if not Duplicates.finish() { 2 } else if differs { 3 } else { 0 }
}

fn main() -> u8 {
  options = cli.read<Options>("nestsort") catch e { return cli.report(e) }
  memory = settings.SizeBase.binary.parse_size(options.memory)
  if memory is not some(bytes) or bytes < budget.min_memory {
    return cli.report(cli.invalid("nestsort", "--memory has to be a size of at least 4M"))
  }

  collation: Collation = if options.natural { :natural } else { :bytewise }
  temp_files = spill.temp_files(compare.file_count, io.temp_folder())
  with Duplicates = Report.new(), TempFiles = temp_files {
    if options.compare is none { return run(options, Budget.of(bytes), collation) }
    both = Exports { older: Export.of(options.compare), newer: Export.of(options.file) }
    run_comparison(both, options.out?.path(), CompareBudget.of(bytes), collation)
  }
}
