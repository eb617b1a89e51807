// Names the converted files, which all go in one folder, however deep their legacy files lie.
import system
import ./disk_paths { max_name_bytes }

pub type FlatNames {
  pub readonly usual: Set<Text>,  // one for each legacy file, even those that are still to come
  pub readonly given: Set<Text> = Set(),
  last_number: Int = 0,
}

pub fn usual_name(path: Str) -> Text {
  claim result.size == path.size
  claim every at in 0..path.size {
    result[at] == if path[at] == '/' { '-' } else { path[at] }
  }

  path.replace("/", "-")
}

pub fn FlatNames.new(paths: [Text]) -> FlatNames {
  claim result.given.is_empty() and every path in paths { result.usual.has(usual_name(path)) }

  FlatNames { usual: Set.of(paths.map(path => usual_name(path))) }
}

// Returns the usual name if that can be had. Otherwise it's numbered, as in 1~site2-core1.txt.
pub fn FlatNames.give(edit self, path: Str) -> Text {
  // No converted file takes another's place, or lands in a folder of its own.
  claim not (old @given).has(result) and not result.has('/')
  claim every name: Text {
    @given.has(name) == ((old @given).has(name) or name == result)
  }

  // It only goes without its usual name if it has to, and then it doesn't get any other file's.
  spec wanted = usual_name(path)
  claim if not (old @given).has(wanted)
      and (not path.has('/') or system.raw_name_bytes(wanted).size <= 255) {
    result == wanted
  }

  claim result == wanted or (not @usual.has(result) and result.size <= 255)
  claim @usual == old @usual

  usual = usual_name(path)

  // A name with no slash is already on a disk, which may be one that allows longer names.
  is_too_long = path.has('/') and system.raw_name_bytes(usual).size > max_name_bytes
  name = if is_too_long or @given.has(usual) { @numbered(usual) } else { usual }
  @given.add(name)
  name
}

// If the name has to be cut, it keeps its end, which has the file's own name and its extension.
fn FlatNames.numbered(edit self, usual: Str) -> Text {
  loop {
    @last_number += 1
    prefix = "{@last_number}~"
    name = prefix + usual.last_bytes(max_name_bytes - prefix.size)
    if not @usual.has(name) and not @given.has(name) { return name }
  }
}
