// Notices when another program has changed a file.
import file_details
import io
import unix { Metadata }

// What was seen of a file at one moment.
pub type Version { seen: Metadata }

pub fn Version.of(file: io.File) -> Version { Version { seen: file_details.metadata_of(file) } }

// Returns none if there's no such file.
pub fn Version.at(path: Path) -> Version? {
  Version { seen: try file_details.metadata(path, follow: true) }
}

// Returns none for a pipe or a device.
pub fn Version.size(self) -> Size? {
  if @seen.kind is :file { @seen.size } else { none }
}

pub fn Version.is_of(self, file: io.File) -> Bool {
  @seen.kind is :file and @seen.is_same_file(Version.of(file).seen)
}

// A writer can put the time `modified` back, but not the time `changed`. That one also moves when a
// file gains or loses a name, as when an open one is replaced, though its text is the same.
pub fn Version.is_same_as(self, later: Version) -> Bool {
  now = later.seen
  @seen.is_same_file(now)
    and @seen.size == now.size
    and @seen.modified == now.modified
    and (@seen.changed == now.changed or @seen.links != now.links)
}
