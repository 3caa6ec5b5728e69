// Notices when another program has changed a file.
import file_details
import io
import unix { Metadata }

// What was seen of a file at one moment. A pipe or a device has no version.
pub type Version { seen: Metadata }

fn Version.of_metadata(seen: Metadata) -> Version? {
  if seen.kind is :file { Version { seen } } else { none }
}

pub fn Version.of(file: io.File) -> Version? { Version.of_metadata(file_details.metadata_of(file)) }

// Also returns none if there's no such file.
pub fn Version.at(path: Path) -> Version? {
  Version.of_metadata(try file_details.metadata(path, follow: true))
}

pub fn Version.size(self) -> Size { @seen.size }

pub fn Version.is_of_same_file(self, other: Version) -> Bool { @seen.is_same_file(other.seen) }

// A writer can put the time `modified` back, but not the time `changed`.
pub fn Version.is_same_as(self, later: Version) -> Bool {
  @looks_like(later) and @seen.changed == later.seen.changed and @seen.links == later.seen.links
}

// Losing a name, as an open file does when it's replaced, moves the time `changed` too. That may
// hide a rewrite, which only the file's bytes can show.
pub fn Version.may_only_have_lost_names(self, later: Version) -> Bool {
  @looks_like(later) and later.seen.links < @seen.links
}

fn Version.looks_like(self, later: Version) -> Bool {
  @is_of_same_file(later) and @size() == later.size() and @seen.modified == later.seen.modified
}
