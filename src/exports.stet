// The two exports that a comparison was given, and the ways in which they can't be used.
import cli
import io
import system { Stat }
import ./watch

// `name` is as the user gave it. With no path, it's standard input.
pub data Export { name: Text, path: Path? }

pub data Exports { older: Export, newer: Export }

pub table Misuse | message: LogLine {
  one_input      | "the two exports can't both come from standard input, or from one pipe"
  out_is_export  | "--out can't be one of the exports"
}

pub fn Export.of(file: cli.FileOrDash?) -> Export {
  Export { name: file?.text() else "-", path: file?.path() }
}

fn Export.is_standard_input(self) -> Bool {
  @path is none or @name is "/dev/stdin" | "/dev/fd/0" | "/proc/self/fd/0"
}

// The first export would use up the input, and leave the second empty.
pub fn Exports.check_inputs(self) {
  if @older.is_standard_input() and @newer.is_standard_input() { fail Misuse.one_input }
  if watch.stat_unopened(@older.path) is some(older)
      and older.kind is :pipe
      and @newer.is_file(older) {
    fail Misuse.one_input
  }
}

pub fn Exports.check_output(self, out: Path?) {
  path = out else return
  existing = io.stat(path) else return
  if @older.is_file(existing) or @newer.is_file(existing) { fail Misuse.out_is_export }
}

fn Export.is_file(self, file: Stat) -> Bool {
  watch.stat_unopened(@path) is some(own) and own.is_same_file(file)
}
