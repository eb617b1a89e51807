// Kills, power cuts, failing disks and runs at the same time.
import server/scenarios { check_all_or_nothing, check_concurrent, write_file }
import ./linked_folders { make_link, with_store }
import ./runs { deciding, entering, with_files }
import ./samples { gapped, good }

test "whatever fails, OUT is whole or absent" with scenarios {
  with_files([("in/one", good)], () => {
    write_file("in/two", good)
    check_all_or_nothing("in out")
  })
}

test "whatever fails in a run with decisions and a worksheet, OUT is whole or absent"
    with scenarios {
  with_files([("in/one", gapped), ("d.txt", "file one\nspecimen B\nline ChRM: drop\n")], () => {
    check_all_or_nothing(deciding)
  })
}

test "whatever fails in a run with subfolders, OUT has all of their files or is absent"
    with scenarios {
  set_time_limit(120s)
  with_files([("in/a/b/c", good), ("in/a/.d", good), ("in/a-b-c", good)], () => {
    check_all_or_nothing(entering)
  })
}

test "whatever fails in a run with a hidden link, OUT has its file or is absent" with scenarios {
  set_time_limit(120s)
  with_store(() => {
    make_link("disk/in/.b", ".store/c")
    make_link("disk/in/.store/c", "/here/lab/in/.store/b")
    check_all_or_nothing("lab/in out")
  })
}

test "two runs into one OUT act as if one ran after the other" with scenarios {
  with_files([("in/one", good)], () => {
    write_file("other/two", gapped + good)
    check_concurrent("in out", "other out", busy: ["busy"])
  })
}
