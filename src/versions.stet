// Notices when another program has changed a file.
import io

// What was seen of a file at one moment.
pub type Version { stat: io.Stat }

pub fn Version.of(file: io.File) -> Version { Version { stat: file.stat() } }

// Returns none if there's no such file. It follows links.
pub fn Version.at(path: Path) -> Version? { Version { stat: try io.stat(path) } }

// Returns none for a pipe or a device.
pub fn Version.size(self) -> Size? {
  if @stat.kind is :file { @stat.size } else { none }
}

pub fn Version.is_of(self, file: io.File) -> Bool {
  @stat.kind is :file and @stat.is_same_file(file.stat())
}

pub fn Version.is_same_as(self, later: Version) -> Bool { @stat == later.stat }
