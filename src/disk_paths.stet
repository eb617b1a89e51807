// Names and paths on a disk. Throughout a run, a file's name is its path from LEGACY, such as
// site2/core1.txt.

// The most that the usual disks allow between two slashes.
pub const max_name_bytes = 255

// A link on this path can lead anywhere in `folder`, and nowhere else.
pub fn path_of(folder: Path, name: Str) -> Path {
  // `inside` would drop a slash at the end of `folder`, which errors quote as it was typed.
  if not name.has('/') { return "{folder}/{name}" }
  folder.inside(name) else panic("a name is made of the names in listings")
}
