// Finds what a run has to convert or report.
import io
import ./disk_paths { path_of }
import ./layout
import ./legacy
import ./links

// Each folder's entries are in order, and a subfolder that's entered has its files in its place.
pub fn files(folder: Path, enters_subfolders: Bool) -> List<Text> {
  claim if succeeds {
    any entries(_, subfolder) returned top {
      subfolder is none and (enters_subfolders or result == top)
    }
  }

  // At any depth, an entry that isn't ignored is either in the result, or is listed in its turn.
  claim if succeeds {
    every entries(within, _) returned found {
      within == folder and every name in found { result.has(name) or is_entered(name) }
    }
  }

  claim if not enters_subfolders { entries.calls.size <= 1 }

  top = entries(folder, none)
  if not enters_subfolders { return top }

  var names = List<Text>(), pending = top.reversed()
  while pending.pop() is some(name) {
    invariant every entries(within, _) returned found {
      within == folder
        and every each in found { names.has(each) or pending.has(each) or is_entered(each) }
    }

    if io.stat_no_follow(path_of(folder, name)) is some(own) and own.kind is :folder {
      pending.append(entries(folder, name).reversed())
    } else {
      names.push(name)
    }
  }

  names
}

spec fn is_entered(name: Str) -> Bool {
  any entries(_, subfolder) returned _ { subfolder is some(entered) and entered == name }
}

// What's directly in LEGACY, or in one subfolder, and isn't ignored.
fn entries(folder: Path, subfolder: Str?) -> List<Text> {
  // Nothing is passed over, unless it's to be ignored.
  claim if succeeds {
    any all_entries(within, listed) returned all {
      within == folder
        and listed == subfolder
        and result.filter(name => not is_hidden(name)) == all.filter(name => not is_hidden(name))
        and (every name in result { result.count_of(name) <= all.count_of(name) })
        and every name in all { result.has(name) or is_ignored(folder, name) returned true }
    }
  }

  found = all_entries(folder, subfolder)
  var names = List<Text>()
  for at, name in found {
    invariant names.filter(each => not is_hidden(each))
      == found[..at].filter(each => not is_hidden(each))
    invariant every each: Text { names.count_of(each) <= found[..at].count_of(each) }
    invariant every each in found[..at] {
      names.has(each) or is_ignored(folder, each) returned true
    }

    if not is_ignored(folder, name) { names.push(name) }
  }

  names
}

fn all_entries(folder: Path, subfolder: Str?) -> List<Text> {
  claim if succeeds {
    any io.list_names(listed) returned all {
      if subfolder is some(above) {
        listed == path_of(folder, above)
          and result.size == all.size
          and every at in 0..all.size { result[at] == above + "/" + all[at] }
      } else {
        listed == folder and result == all
      }
    }
  }

  above = subfolder else return io.list_names(folder)
  io.list_names(path_of(folder, above)).map(own => "{above}/{own}")
}

// It's the last name on the path that counts.
fn is_hidden(name: Str) -> Bool {
  claim if not name.has('/') { result == name.starts_with(".") }
  claim every at in 0..name.size {
    if name[at] == '/' and not name.bytes[at + 1..].has('/') {
      result == name.bytes[at + 1..].starts_with(".")
    }
  }

  (name.cut_last('/').1 else name).starts_with(".")
}

// True of what other programs leave in a folder, such as .DS_Store and .git.
fn is_ignored(folder: Path, name: Str) -> Bool {
  claim if not is_hidden(name) { succeeds and not result }

  // An ordinary file is only ignored once it has been read, and found to have no sign of a
  // specimen.
  claim if succeeds and result {
    hidden_end(folder, name) returned :no_file
      or hidden_end(folder, name) returned :outside
      or any io.read returned all { not layout.may_have_specimens(layout.file_lines(all)) }
  }

  if not is_hidden(name) { return false }
  match hidden_end(folder, name) {
    :file => not legacy.may_have_specimens(io.read(path_of(folder, name)))
    :no_file | :outside => true
    :unknown => false
  }
}

// What a hidden name stands for, whether or not it's a link.
fn hidden_end(folder: Path, name: Str) -> links.End {
  own = io.stat_no_follow(path_of(folder, name)) else return :no_file
  match own.kind {
    :link => links.end_of(folder, name)
    :file => :file
    else => :no_file
  }
}

// Such a link can't be read, and is reported since it may have specimens.
pub fn is_hidden_link_that_may_leave(folder: Path, name: Str) -> Bool {
  is_hidden(name) and hidden_end(folder, name) is :unknown
}
