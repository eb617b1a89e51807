// Helpers for the tests that run the real main on a simulated machine.
import server/scenarios { CommandResult, read_file_bytes }
import /src/main

pub const deciding = "in out --decisions d.txt"
pub const entering = "in out --subfolders"

pub fn with_files(files: [(Str, [u8])], scene: fn()) {
  scenarios.run(main.main, autostart: false, files: files, scene)
}

// The three ways in which a run can end.

pub fn all_converted(summary: Str) -> CommandResult { CommandResult { stdout: "{summary}\n" } }

pub fn left_out(summary: Str, out: Str = "out") -> CommandResult {
  CommandResult {
    exit_code: 1,
    stdout: "{summary}. See report.txt in {out} for what was left out.\n",
  }
}

pub fn refusal(message: Str) -> CommandResult {
  CommandResult { exit_code: 2, stderr: "demag-ranges: {message}\n" }
}

// The name and the text of everything in a run's converted/.
pub fn converted_in(out: Str) -> Map<Text, Text> {
  var found = Map<Text, Text>()
  scenarios.main_host().edit_disk(
    (edit disk) => for path, bytes in disk.files {
      if path.strip_prefix("{out}/converted/") is some(name) { found[name] = bytes.utf8_lossy() }
    }
  )

  found
}

// A run's worksheet without its comments and blank lines, or none if it wrote no worksheet.
pub fn listed_in(out: Str) -> List<u8>? {
  worksheet = try read_file_bytes("{out}/decisions.txt")
  worksheet.split('\n')
    .filter(line => not line.is_empty() and not line.starts_with("#"))
    .map(line => concat([line, "\n"]))
    .join("")
}
