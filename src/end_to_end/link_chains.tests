// A model of what has to come of a hidden link, and a test of it on generated chains of links.
import server/scenarios { read_file, run_command, write_file }
import ./linked_folders { lock_folder, make_link, unsure, with_store }
import ./runs { all_converted, left_out, refusal }
import ./samples { good, good_converted }

// How a link names something in LEGACY. `mirror` is a second link to `disk`.
type Spelling = relative | real_path | typed_path | mirrored_path | out_and_back

type Spellings = List<Spelling> where 1 <= it.size <= 4

// What the last of a chain of links names, by its path from LEGACY.
table Target  | path: Str {
  legacy_file | ".store/b"
  winding     | ".store//../.linked/./b"
  locked_file | ".locked/b"
  other_file  | ".store/junk"
  folder      | ".locked"
  missing     | ".store/none/../b"
  not_folder  | ".store/b/"
  looping     | ".store/loop"
  outside     | "../elsewhere"
}

type Fate = converted | stopped | skipped | ignored

fn Spelling.of(self, path: Str, depth: Int) -> Text {
  match self {
    :relative => "../".repeat(depth) + path
    :real_path => "/here//disk/./in/{path}"
    :typed_path => "/here/lab/in/{path}"
    :mirrored_path => "/here/mirror/in/{path}"
    :out_and_back => "./{"../".repeat(depth + 1)}in/{path}"
  }
}

fn fate_of(chain: [Spelling], target: Target, is_typed_in_full: Bool) -> Fate {
  inside = chain[..chain.find_where(each => each is :mirrored_path | :out_and_back) else chain.size]
  ends_in_slash = inside.size + 1 == chain.size and target.path.ends_with("/")
  if chain.get(inside.size) is some(:mirrored_path) and not ends_in_slash { return :skipped }
  if inside.size < chain.size or target is :outside {
    // Only a link that can be followed to its end shows that /here is the working folder.
    return if inside.has(:typed_path) and not is_typed_in_full { :skipped } else { :ignored }
  }

  match target {
    :legacy_file | :winding => :converted
    :locked_file => :stopped
    else => :ignored
  }
}

test "a chain of hidden links is only ignored if it's known to lead to no legacy file in LEGACY" (
  chain: Spellings,
  target: Target,
  is_typed_in_full: Bool,
  is_nested: Bool,
) with scenarios {
  name = if is_nested { "site/.b" } else { ".b" }
  typed = if is_typed_in_full { "/here/lab/in" } else { "lab/in" }
  with_store(() => {
    for path in ["disk/elsewhere", "disk/in/.locked/b"] { write_file(path, good) }
    write_file("disk/in/.store/junk", "Bud1\n")
    if is_nested { write_file("disk/in/site/.DS_Store", "Bud1\n") }
    lock_folder("disk/in/.locked")
    make_link("./mirror", "disk")
    make_link("disk/in/.linked", ".store")
    make_link("disk/in/.store/loop", "loop")
    for at, spelling in chain {
      from = if at == 0 { name } else { ".store/{at}" }
      to = if at + 1 == chain.size { target.path } else { ".store/{at + 1}" }
      make_link("disk/in/{from}", spelling.of(to, from.count("/")))
    }

    fate = fate_of(chain, target, is_typed_in_full)
    expect run_command("{typed} out{if is_nested { " --subfolders" } else { "" }}") == match fate {
      :converted => all_converted("2 specimens converted, 0 rejected")
      :stopped => refusal("\"{typed}/{name}\": access is denied")
      :skipped => left_out("1 specimen converted, 0 rejected, 1 file skipped")
      :ignored => all_converted("1 specimen converted, 0 rejected")
    }

    expect (read_file("out/converted/{name.replace("/", "-")}") == good_converted)
      == (fate is :converted)
    expect read_file("out/report.txt").map(text => text.ends_with("\n{name}: {unsure}\n"))
      == if fate is :stopped { none } else { fate is :skipped }
  })
}
