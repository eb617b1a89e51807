// Finds where a hidden link leads. The program may not look outside LEGACY, and is denied a link
// that leaves just as it's denied a locked folder. So this follows a link one name at a time.
import file_details
import io
import system
import ./disk_paths { max_name_bytes, path_of }

pub type End =
  | file     // an ordinary one
  | no_file  // it's broken, loops, or leads to something else
  | outside
  | unknown  // it has a full path, which may get to LEGACY through a linked folder

// One part of a path.
type Move =
  | down(name: Text)
  | up
  | require_folder  // a link's target ends in a slash, so the name before it can't be a file's

const max_links = 40  // The system takes a longer chain for a loop.

type Walk { folder: Path, link: Path, links_followed: Int = 0 }

// If the link can't be followed, the failure names it, and not what was on its way.
pub fn end_of(folder: Path, name: Str) -> End {
  var walk = Walk { folder, link: path_of(folder, name) }
  walk.follow(moves_in(name)) catch io.Error(e) { fail io.error(walk.link, e.reason) }
}

// `moves` lead from LEGACY.
fn Walk.follow(edit self, moves: [Move]) -> End {
  var reached = List<Text>()
  for at, move in moves {
    match move {
      :require_folder => {}  // Only a folder lets the walk get this far.
      :up => _ = reached.pop() else return :outside
      :down(name) => {
        reached.push(name)
        path = path_of(@folder, reached.join("/"))
        stat = own_stat(path, name) else return :no_file
        match stat.kind {
          :folder => {}
          :link => return @follow_link(path, reached[..reached.size - 1], moves[at + 1..])
          :file if at + 1 == moves.size => return :file
          else => return :no_file
        }
      }
    }
  }

  :no_file
}

// The link at `path` is in the folder that `above` leads to, and `rest` comes after it.
fn Walk.follow_link(edit self, path: Path, above: [Text], rest: [Move]) -> End {
  @links_followed += 1
  if @links_followed > max_links { return :no_file }

  target = system.decode_file_name(file_details.link_target(path))
  var moves = moves_in(target)
  if target.ends_with("/") or target.ends_with("/.") { moves.push(:require_folder) }
  if target.starts_with("/") { return @follow_full_path(moves, rest) }
  @follow(above.map(name => Move.down(name)) + moves + rest)
}

// The runtime only follows a full path that begins with LEGACY's, either real or as it was typed.
fn Walk.follow_full_path(edit self, target: [Move], rest: [Move]) -> End {
  real = moves_in(io.real_path(@folder))
  if target.starts_with(real) { return @follow(target[real.size..] + rest) }
  plain_end(target + rest, real) else @follow_typed_path(target, rest)
}

// Where a full path ends, if its spelling settles that. It doesn't begin with LEGACY's `real` one.
fn plain_end(path: [Move], real: [Move]) -> End? {
  if path.last() is some(:up | :require_folder) { return :no_file }

  // No folder on a real path is a link, so what's directly in one above LEGACY is outside.
  if real.starts_with(path[..path.size - 1]) { :outside } else { none }
}

fn Walk.follow_typed_path(edit self, target: [Move], rest: [Move]) -> End {
  typed = moves_in(@folder.display()).filter(move => move is not :up)
  if @folder.display().starts_with("/") {
    return if target.starts_with(typed) { @follow(target[typed.size..] + rest) } else { :unknown }
  }

  // LEGACY was typed from the working folder, whose path only the runtime knows. It prints advice
  // for programmers when it denies a link, so it's only asked if this one could stay inside.
  ends = @possible_ends(target, rest, typed)
  if not ends.any(end => end is :file | :no_file) { return :unknown }
  ask_runtime(@link, could_reach_file: ends.has(:file))
}

// Wherever `typed` is in a full path, what's before it could be the working folder. This gives
// where the link would end in each such case. It also fails for a locked folder on the way, which
// the runtime's answer wouldn't tell from a link that leaves.
fn Walk.possible_ends(edit self, target: [Move], rest: [Move], typed: [Move]) -> List<End> {
  var ends = List<End>()
  for at in 0..target.size {
    if not typed.is_empty() and target[at..].starts_with(typed) {
      ends.push(@follow(target[at + typed.size..] + rest))
    }
  }

  ends
}

fn ask_runtime(link: Path, could_reach_file: Bool) -> End {
  stat = io.stat(link) catch e {
    if e.reason is :denied { return :unknown }

    // The runtime calls a link invalid if it loops or has too long a name in it. But if the walk
    // got to a file, something else went wrong, and ignoring the link could lose its specimens.
    if e.reason is :invalid and not could_reach_file { return :no_file }
    fail e
  }

  if stat?.kind is some(:file) { :file } else { :no_file }
}

// A name that's too long for the disk is missing, but a path that's too long is a failure.
fn own_stat(path: Path, name: Str) -> io.Stat? {
  io.stat_no_follow(path) catch e {
    if e.reason is :invalid and system.raw_name_bytes(name).size > max_name_bytes { return none }
    fail e
  }
}

fn moves_in(path: Str) -> List<Move> {
  path.split('/')
    .filter(name => name != "" and name != ".")
    .map(name => if name == ".." { Move.up } else { Move.down(name) })
}
