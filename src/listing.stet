// Finds what a run has to convert or report.
import io
import ./disk_paths { path_of }
import ./layout
import ./legacy
import ./links

pub data Found {
  name: Text,
  may_leave: Bool,  // It's a hidden link that may lead out of LEGACY, and so can't be read.
}

pub spec fn names_of(found: [Found]) -> List<Text> { found.map(each => each.name) }

// Each folder's entries are in order, and a subfolder that's entered has its files in its place.
pub fn files(folder: Path, enters_subfolders: Bool) -> List<Found> {
  claim if succeeds {
    any entries(_, subfolder) returned top {
      subfolder is none and (enters_subfolders or result == top)
    }
  }

  // At any depth, an entry that isn't ignored is either in the result, or is listed in its turn.
  claim if succeeds {
    every entries(within, _) returned found {
      within == folder and every entry in found { result.has(entry) or is_entered(entry.name) }
    }
  }

  claim if not enters_subfolders { entries.calls.size <= 1 }

  top = entries(folder, none)
  if not enters_subfolders { return top }

  var done = List<Found>(), pending = top.reversed()
  while pending.pop() is some(entry) {
    invariant every entries(within, _) returned found {
      within == folder
        and every each in found { done.has(each) or pending.has(each) or is_entered(each.name) }
    }

    if io.stat_no_follow(path_of(folder, entry.name)) is some(own) and own.kind is :folder {
      pending.append(entries(folder, entry.name).reversed())
    } else {
      done.push(entry)
    }
  }

  done
}

spec fn is_entered(name: Str) -> Bool {
  any entries(_, subfolder) returned _ { subfolder is some(entered) and entered == name }
}

// What's directly in LEGACY, or in one subfolder, and isn't ignored.
fn entries(folder: Path, subfolder: Str?) -> List<Found> {
  // Nothing is passed over, unless it's to be ignored.
  claim if succeeds {
    any all_entries(within, listed) returned all {
      within == folder
        and listed == subfolder
        and names_of(result).filter(name => not is_hidden(name))
          == all.filter(name => not is_hidden(name))
        and (every name in names_of(result) {
          names_of(result).count_of(name) <= all.count_of(name)
        })
        and every name in all {
          names_of(result).has(name) or look_at(folder, name) returned none
        }
    }
  }

  names = all_entries(folder, subfolder)
  var found = List<Found>()
  for at, name in names {
    invariant names_of(found).filter(each => not is_hidden(each))
      == names[..at].filter(each => not is_hidden(each))
    invariant every each: Text { names_of(found).count_of(each) <= names[..at].count_of(each) }
    invariant every each in names[..at] {
      names_of(found).has(each) or look_at(folder, each) returned none
    }

    if look_at(folder, name) is some(entry) { found.push(entry) }
  }

  found
}

fn all_entries(folder: Path, subfolder: Str?) -> List<Text> {
  claim if succeeds {
    any io.list_names(listed) returned all {
      if subfolder is some(above) {
        listed == path_of(folder, above)
          and result.size == all.size
          and every at in 0..all.size { result[at] == above + "/" + all[at] }
      } else {
        listed == folder and result == all
      }
    }
  }

  above = subfolder else return io.list_names(folder)
  io.list_names(path_of(folder, above)).map(own => "{above}/{own}")
}

// It's the last name on the path that counts.
fn is_hidden(name: Str) -> Bool {
  claim if not name.has('/') { result == name.starts_with(".") }
  claim every at in 0..name.size {
    if name[at] == '/' and not name.bytes[at + 1..].has('/') {
      result == name.bytes[at + 1..].starts_with(".")
    }
  }

  (name.cut_last('/').1 else name).starts_with(".")
}

// Returns none for a name that's to be ignored, as .DS_Store and .git are.
fn look_at(folder: Path, name: Str) -> Found? {
  claim if not is_hidden(name) { succeeds and result is some(found) and not found.may_leave }
  claim if succeeds and result is some(found) { found.name == name }

  // An ordinary file is only ignored once it has been read, and found to have no sign of a
  // specimen.
  claim if succeeds and result is none {
    hidden_end(folder, name) returned :no_file
      or hidden_end(folder, name) returned :outside
      or any io.read returned all { not layout.may_have_specimens(layout.file_lines(all)) }
  }

  if not is_hidden(name) { return Found { name, may_leave: false } }
  match hidden_end(folder, name) {
    :file if legacy.may_have_specimens(io.read(path_of(folder, name))) => Found {
      name,
      may_leave: false,
    }
    :file | :no_file | :outside => none
    :unknown => Found { name, may_leave: true }
  }
}

// What a hidden name stands for, whether or not it's a link.
fn hidden_end(folder: Path, name: Str) -> links.End {
  own = io.stat_no_follow(path_of(folder, name)) else return :no_file
  match own.kind {
    :link => links.end_of(folder, name)
    :file => :file
    else => :no_file
  }
}
