// Helpers for the tests that need links or locked folders on the simulated disk.
import file_details
import io
import system
import unix { FileControl }
import server/scenarios
import ./runs { with_files }
import ./samples { good }

pub const unsure = "skipped, because it's a link that may lead out of LEGACY"

// The tests' working folder is /here. `at` needs a slash.
pub fn make_link(at: Str, target: Str) {
  (above, own) = at.cut_last('/')
  scenarios.main_host().edit_disk((edit disk) => with Fs, Disk, FileInfo, FileControl = edit disk {
    holder = io.Folder.open_to_edit(system.any_path(above))
    expect FileControl.any_link_in(target, holder.handle, own else "") is :done
  })
}

pub fn lock_folder(path: Str) {
  scenarios.main_host().edit_disk((edit disk) => with Fs, Disk, FileInfo, FileControl = edit disk {
    file_details.chmod(system.any_path(path), 0)
  })
}

// `lab` is a link to the folder `disk`.
pub fn with_store(scene: fn()) {
  with_files([("disk/in/one", good), ("disk/in/.store/b", good)], () => {
    make_link("./lab", "disk")
    scene()
  })
}
