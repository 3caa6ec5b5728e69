// The command: its options, its files and its exit codes.
import cli
import io
import settings
import system
import ./budget { Budget }
import ./duplicates { Duplicates, Report }
import ./sorter { Sorter }
import ./spill { TempFiles }
import ./syntax { BadLine }

// Sorts every level of a nested translation file.
data Options {
  file: cli.FileOrDash?,  // the file to sort, or else standard input
  out: cli.FileOrDash?,   // where to save the result, which may be the same file
  memory: Text = "64M",   // the most memory to use, from 4M up
}

Options is cli.Cli {
  file as "FILE", out as "-o --out FILE", memory as "-m --memory SIZE"
}

fn read_some(edit reader: io.Reader, edit into: [u8]) -> Size {
  size = min(reader.fill(1), into.size)
  into[..size].copy_from(reader.buffered()[..size])
  reader.skip(size)
  size
}

fn run(options: Options, memory: Budget) {
  var whole = Sorter.new(memory)
  var reader = io.reader_or_stdin(options.file?.path())
  whole.read((edit into) => read_some(edit reader, edit into))
  var sorted = whole.finish()
  io.save_or_print(options.out?.path(), add => sorted.each_text(add))
}

fn main() -> u8 {
  options = cli.read<Options>("nestsort") catch e { return cli.report(e) }
  memory = settings.SizeBase.binary.parse_size(options.memory)
  if memory is not some(bytes) or bytes < budget.min_memory {
    return cli.report(cli.invalid("nestsort", "--memory has to be a size of at least 4M"))
  }

  var report = Report.new()
  with Duplicates = edit report, TempFiles = spill.temp_files(sorter.file_count, io.temp_folder()) {
    run(options, Budget.of(bytes))
  } catch e {
    _ = report.finish()
    return match e {
      BadLine(bad) => {
        io.report(1, "nestsort: line {bad.line}: {system.unquoted_line(bad.mistake.message)}")
      }
      io.Error(failure) => io.report(2, "nestsort: {failure}")
    }
  }

  // Standard error itself has failed, so there's nowhere to say why.
  if report.finish() { 0 } else { 2 }
}
