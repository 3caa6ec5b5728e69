// The command's two jobs, each from opening its input to writing its result.
import cores
import io
import ./budget { Budget, CompareBudget }
import ./compare { Side }
import ./duplicates { Duplicates }
import ./exports { Export, Exports }
import ./keys { Collation }
import ./outline { Outline }
import ./output { Sorted }
import ./pairing { Outlines }
import ./sorter { Sorter }
import ./stripes
import ./syntax { BadLine }
import ./watch { Input }

// With no `path` it reads standard input, and with no `out` it prints.
pub fn sort_export(path: Path?, out: Path?, memory: Budget, collation: Collation) {
  claim if succeeds { Sorted.save_or_print returned _ }

  var input = Input.open(path, out)
  sorted = sort(edit input, memory, collation)
  sorted.save_or_print(out, input.close())
}

// A file that doesn't fit in memory is shared out among the cores. A smaller one is read in order.
fn sort(edit input: Input, memory: Budget, collation: Collation) -> Sorted {
  // The budget has room for only so many cores, from here to the end of the run.
  cores.at_most(max(memory.stripes.workers, 1))
  input.while_unchanged((edit source) => {
    if source.file is some(file)
        and edit source.watch is some(watch)
        and memory.suits_stripes(watch.size()) {
      return stripes.sort(file, watch.size(), edit watch.digest, memory, collation)
    }

    var whole = Sorter.new(memory, collation)
    whole.read((edit into) => source.read(edit into))
    whole.finish()
  })
}

// A mistake in one of the exports.
pub data Refused { name: Text, bad: BadLine }

// Returns whether anything differs.
pub fn compare_exports(
  exports: Exports,
  out: Path?,
  memory: CompareBudget,
  collation: Collation,
) -> Bool {
  // No report is begun until both exports have been accepted, and `out` has been found to be
  // neither.
  claim before io.save_or_print(_, _) {
    outline_of(side: :older) returned _ and outline_of(side: :newer) returned _
  }

  claim before io.save_or_print(saved, _) { Exports.check_output(out: saved) returned _ }
  claim if succeeds { io.save_or_print returned _ }

  exports.check_inputs()
  exports.check_output(out)
  outlines = Outlines {
    older: outline_of(exports.older, :older, memory, collation),
    newer: outline_of(exports.newer, :newer, memory, collation),
  }

  // The duplicates come before the report, and a name may have moved during the sorts.
  _ = Duplicates.finish()
  exports.check_output(out)
  var rest: Outlines? = outlines, differs = false
  io.save_or_print(out, add => {
    differs =
      compare.report(rest.take() else panic("it's written once"), collation, memory.limits, add)
  })

  differs
}

fn outline_of(export: Export, side: Side, memory: CompareBudget, collation: Collation) -> Outline {
  Duplicates.name_file(export.name)
  sorted = {
    var input = Input.open(export.path)
    sort(edit input, memory.sort, collation)
  } catch BadLine(bad) {
    fail Refused { name: export.name, bad }
  }

  outliner = side.outliner(memory.sort.max_part, memory.limits)
  sorted.outline(outliner).finish(memory.limits.buffer_size)
}
