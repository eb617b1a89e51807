// Finds where a hidden link leads. The program may not look outside LEGACY, and is denied a link
// that leaves just as it's denied a locked folder. So this follows a link one name at a time.
import file_details
import io
import system
import ./disk_paths { max_name_bytes, path_of }

pub type End =
  | file     // an ordinary one
  | no_file  // it's broken, loops, or leads to something else
  | outside
  | unknown  // it has a full path, which may get to LEGACY through a linked folder

const max_links = 40  // The system takes a longer chain for a loop.

type Walk { folder: Path, link: Path, links_followed: Int = 0 }

// If the link can't be followed, the failure names it, and not what was on its way.
pub fn end_of(folder: Path, name: Str) -> End {
  var walk = Walk { folder, link: path_of(folder, name) }
  walk.follow(names_in(name)) catch io.Error(e) { fail io.error(walk.link, e.reason) }
}

// `names` lead from LEGACY.
fn Walk.follow(edit self, names: [Text]) -> End {
  var reached = List<Text>()
  for at, name in names {
    if name == "." { continue }
    if name == ".." {
      _ = reached.pop() else return :outside
      continue
    }

    reached.push(name)
    path = path_of(@folder, reached.join("/"))
    stat = own_stat(path, name) else return :no_file
    match stat.kind {
      :folder => {}
      :link => return @follow_link(path, reached[..reached.size - 1], names[at + 1..])
      :file if at + 1 == names.size => return :file
      else => return :no_file
    }
  }

  :no_file
}

// The link at `path` is in the folder that `above` leads to, and `rest` comes after it.
fn Walk.follow_link(edit self, path: Path, above: [Text], rest: [Text]) -> End {
  @links_followed += 1
  if @links_followed > max_links { return :no_file }

  target = system.decode_file_name(file_details.link_target(path))
  var after = copy rest
  if target.ends_with("/") or target.ends_with("/.") { after.insert(0, ".") }  // No file will do.
  if target.starts_with("/") { return @follow_full_path(names_in(target), after) }
  @follow(above + names_in(target) + after)
}

// The runtime only follows a full path that begins with LEGACY's, either real or as it was typed.
fn Walk.follow_full_path(edit self, target: [Text], rest: [Text]) -> End {
  real = names_in(io.real_path(@folder))
  if target.starts_with(real) { return @follow(target[real.size..] + rest) }

  // No folder on a real path is a link, so what's directly in one above LEGACY is outside.
  whole = target + rest
  if whole.last() is some("." | "..") { return :no_file }
  if real.starts_with(whole[..whole.size - 1]) { return :outside }

  typed = names_in(@folder.display()).filter(name => name != "..")
  if @folder.display().starts_with("/") {
    return if target.starts_with(typed) { @follow(whole[typed.size..]) } else { :unknown }
  }

  // The working folder's path comes first, and is unknown. So try each place where it might end.
  var guesses = List<End>()
  for at in 0..target.size {
    if not typed.is_empty() and target[at..].starts_with(typed) {
      guesses.push(@follow(whole[at + typed.size..]))
    }
  }

  // The runtime can settle it, but prints a warning if it denies the link.
  if not (guesses.has(:file) or guesses.has(:no_file)) { return :unknown }
  stat = io.stat(@link) catch e {
    if e.reason is :denied { return :unknown }
    if e.reason is :invalid and not guesses.has(:file) { return :no_file }
    fail e
  }

  if stat?.kind is some(:file) { :file } else { :no_file }
}

// A name that's too long for the disk is missing, but a path that's too long is a failure.
fn own_stat(path: Path, name: Str) -> io.Stat? {
  io.stat_no_follow(path) catch e {
    if e.reason is :invalid and system.raw_name_bytes(name).size > max_name_bytes { return none }
    fail e
  }
}

fn names_in(path: Str) -> List<Text> {
  path.split('/').filter(name => name != "" and name != ".").map(name => "{name}")
}
