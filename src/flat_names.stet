// Names the converted files, which all go in one folder, however deep their legacy files lie.
import system

const max_name_bytes = 255  // This limit comes from the usual disks.

pub type FlatNames {
  pub readonly usual: Set<Text>,  // one for each legacy file, even those that are still to come
  pub readonly given: Set<Text> = Set(),
  last_number: Int = 0,
}

pub fn usual_name(path: Str) -> Text { path.replace("/", "-") }

pub fn FlatNames.new(paths: [Text]) -> FlatNames {
  FlatNames { usual: Set.of(paths.map(path => usual_name(path))) }
}

// Returns the usual name if that can be had. Otherwise it's numbered, as in 1~site2-core1.txt.
pub fn FlatNames.give(edit self, path: Str) -> Text {
  usual = usual_name(path)

  // A name with no slash is already on a disk, which may be one that allows longer names.
  is_too_long = path.has('/') and system.raw_name_bytes(usual).size > max_name_bytes
  name = if is_too_long or @given.has(usual) { @numbered(usual) } else { usual }
  @given.add(name)
  name
}

// If the name has to be cut, it keeps its end, which has the file's own name and its extension.
fn FlatNames.numbered(edit self, usual: Str) -> Text {
  loop {
    @last_number += 1
    prefix = "{@last_number}~"
    name = prefix + usual.last_bytes(max_name_bytes - prefix.size)
    if not @usual.has(name) and not @given.has(name) { return name }
  }
}
