fn names_for(paths: [Text]) -> List<Text> {
  var names = FlatNames.new(paths)
  paths.map(path => names.give(path))
}

test "a name is its path, with a hyphen for each slash" {
  expect names_for(["a/b/c.txt", "a/.d", "e-f"]) == ["a-b-c.txt", "a-.d", "e-f"]
}

test "a name that's taken gets a number, and never one that another file needs" {
  expect names_for(["0/a/b", "0/a-b", "0-a/b", "1~0/a-b"])
    == ["0-a-b", "2~0-a-b", "3~0-a-b", "1~0-a-b"]
}

test "a name is only cut if joining made it longer than 255 bytes" {
  long = "x".repeat(253)
  expect names_for(["a/{long}", "ab/{long}", "ac/{long}", "abc{long}"])
    == ["a-{long}", "1~{long}", "2~{long}", "abc{long}"]
}

test "it's the bytes on the disk that count, and no character is cut in two" {
  latin1 = system.decode_file_name(List.filled(253, u8(0xb0)))
  expect names_for(["a/{latin1}"]) == ["a-{latin1}"]
  expect names_for(["a/{"°".repeat(127)}"]) == ["1~{"°".repeat(126)}"]
}

type Picks = List<u8> where it.size <= 4

test "whatever the paths, the names differ and fit on a disk" (drawn: List<Picks>) {
  pieces = ["/a", "-a", "1~a", "/{"°".repeat(70)}"]
  paths = drawn.map(picks => "a/a" + picks.map(pick => pieces[Int(pick) % pieces.size]).join(""))
  names = names_for(paths)
  expect Set.of(names).size == paths.size
  expect names.all(name => name.size <= 255 and not name.has('/'))
}
