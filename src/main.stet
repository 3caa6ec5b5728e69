// The command: its options, its files and its exit codes.
import cli
import cores
import io
import settings
import system
import ./budget { Budget }
import ./duplicates { Duplicates, Report }
import ./output { Sorted }
import ./sorter { Sorter }
import ./spill { TempFiles }
import ./stripes
import ./syntax { BadLine }

// Sorts every level of a nested translation file.
data Options {
  file: cli.FileOrDash?,  // the file to sort, or else standard input
  out: cli.FileOrDash?,   // where to save the result, which may be the same file
  memory: Text = "64M",   // the most memory to use, from 4M up
}

Options is cli.Cli {
  file as "FILE", out as "-o --out FILE", memory as "-m --memory SIZE"
}

fn read_some(edit reader: io.Reader, edit into: [u8]) -> Size {
  size = min(reader.fill(1), into.size)
  into[..size].copy_from(reader.buffered()[..size])
  reader.skip(size)
  size
}

// A file that doesn't fit in memory is shared out among the cores. Anything else is read in order.
fn sort(path: Path?, memory: Budget) -> Sorted {
  if path is some(named) {
    reader = io.reader(named)
    if reader.size() is some(size) and memory.suits_stripes(size) {
      return stripes.sort(io.open(named), size, memory)
    }

    return sort_in_order(reader, memory)
  }

  file = io.open_stdin() else return sort_in_order(io.stdin(), memory)
  size = file.size()
  if memory.suits_stripes(size) { return stripes.sort(file, size, memory) }
  sort_in_order(file.into_reader(), memory)
}

fn sort_in_order(take reader: io.Reader, memory: Budget) -> Sorted {
  var whole = Sorter.new(memory)
  whole.read((edit into) => read_some(edit reader, edit into))
  whole.finish()
}

fn run(options: Options, memory: Budget) -> u8 {
  cores.at_most(max(memory.stripes.workers, 1))
  sort(options.file?.path(), memory).save_or_print(options.out?.path()) catch e {
    _ = Duplicates.finish()
    return match e {
      BadLine(bad) => {
        io.report(1, "nestsort: line {bad.line}: {system.unquoted_line(bad.mistake.message)}")
      }
      io.Error(failure) => io.report(2, "nestsort: {failure}")
    }
  }

  // Standard error itself has failed, so there's nowhere to say why.
  if Duplicates.finish() { 0 } else { 2 }
}

fn main() -> u8 {
  options = cli.read<Options>("nestsort") catch e { return cli.report(e) }
  memory = settings.SizeBase.binary.parse_size(options.memory)
  if memory is not some(bytes) or bytes < budget.min_memory {
    return cli.report(cli.invalid("nestsort", "--memory has to be a size of at least 4M"))
  }

  temp_files = spill.temp_files(sorter.file_count, io.temp_folder())
  with Duplicates = Report.new(), TempFiles = temp_files { run(options, Budget.of(bytes)) }
}
