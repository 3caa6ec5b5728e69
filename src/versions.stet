// Notices when another program has changed a file.
import file_details
import io
import unix { Metadata }

// What was seen of a file at one moment. A pipe or a device has no version.
pub type Version { seen: Metadata }

fn Version.of_metadata(seen: Metadata) -> Version? {
  if seen.kind is :file { Version { seen } } else { none }
}

pub fn Version.of(file: io.File) -> Version? { Version.of_metadata(file_details.metadata_of(file)) }

// Also returns none if there's no such file.
pub fn Version.at(path: Path) -> Version? {
  Version.of_metadata(try file_details.metadata(path, follow: true))
}

pub fn Version.size(self) -> Size { @seen.size }

pub fn Version.is_of_same_file(self, other: Version) -> Bool { @seen.is_same_file(other.seen) }

// A writer can put the time `modified` back, but not the time `changed`. That one also moves when a
// file gains or loses a name, as when an open one is replaced, though its text is the same.
pub fn Version.is_same_as(self, later: Version) -> Bool {
  now = later.seen
  @seen.is_same_file(now)
    and @seen.size == now.size
    and @seen.modified == now.modified
    and (@seen.changed == now.changed or @seen.links != now.links)
}
