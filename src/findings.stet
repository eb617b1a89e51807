// What a run gathers from all of its files.
import ./convert { Outcome }
import ./decisions { Decisions }
import ./flat_names { FlatNames }
import ./mistakes { Mistakes }
import ./report { Report }
import ./worksheet { Worksheet }

pub data Findings {
  report: Report,
  worksheet: Worksheet,
  mistakes: Mistakes,
  flat_names: FlatNames,
}

// `names` are those of all the run's legacy files.
pub fn Findings.new(names: [Text], given: Decisions) -> Findings {
  Findings {
    report: Report.new(),
    worksheet: Worksheet.new(),
    mistakes: Mistakes.new(given),
    flat_names: FlatNames.new(names),
  }
}

pub fn Findings.add_file(edit self, name: Str, outcome: Outcome) {
  @report.add_file(name, outcome.conversion)
  @worksheet.add_file(name, outcome.matching)
  @mistakes.add_file(outcome.matching)
}

// Names a legacy file's converted file, and reports that name if it isn't the usual one.
pub fn Findings.give_name(edit self, name: Str) -> Text {
  flat_name = @flat_names.give(name)
  if flat_name != flat_names.usual_name(name) { @report.add_renamed_file(name, flat_name) }
  flat_name
}
