// Hidden links, by example. link_chains.tests has the generated ones.
import server/scenarios { read_file, run_command }
import ./linked_folders { lock_folder, make_link, unsure, with_store }
import ./runs { all_converted, converted_in, refusal, with_files }
import ./samples { good, good_converted }

test "a hidden link is followed if it gives LEGACY's full path through a link" with scenarios {
  with_store(() => {
    make_link("disk/in/.b", "/here/lab/in/.store/b")
    expect run_command("{each("lab/in", "/here/lab/in", "./lab//in/")} out")
      == all_converted("2 specimens converted, 0 rejected")
    expect read_file("out/converted/.b") == good_converted
  })
}

test "a full path is told from LEGACY's own name, wherever else that is in it" with scenarios {
  with_files([("disk/one", good), ("disk/.store/here", good)], () => {
    make_link("./here", "disk")
    make_link("disk/.b", "/here/here/.store/here")
    expect run_command("here out2") == all_converted("2 specimens converted, 0 rejected")
    lock_folder("disk/.store")
    expect run_command("here out") == refusal("\"here/.b\": access is denied")
  })
}

test "a hidden link into a folder that may not be entered stops the run" with scenarios {
  with_store(() => {
    make_link("disk/in/.b", ".store/b")
    lock_folder("disk/in/.store")
    expect run_command("disk/in out") == refusal("\"disk/in/.b\": access is denied")
    expect read_file("out/report.txt") is none and converted_in("out").is_empty()
  })
}

test "a hidden link is reported if its full path only ends as LEGACY's does" with scenarios {
  with_store(() => {
    make_link("disk/in/.b", "/here/old/lab/in/{each(".store/b", "none")}")
    expect run_command("lab/in out").exit_code == 1
    expect read_file("out/report.txt")
      == "1 specimen converted, 0 rejected, 1 file skipped\n\n.b: {unsure}\n"
  })
}

test "a hidden link is ignored if its full path plainly names no file in LEGACY" with scenarios {
  with_store(() => {
    make_link("disk/in/.up", "/here/disk")
    make_link(
      "disk/in/.b",
      each(
        "/",
        "/here/elsewhere",
        "/here/mirror/in/",
        ".up/in/.store/b/",
        "/here/disk/in/{"x".repeat(256)}",
      ),
    )
    expect run_command("lab/in out") == all_converted("1 specimen converted, 0 rejected")
  })
}
