// The steps from what's claimed of reading, matching and converting to the claims of `from_bytes`.
part of convert

// Each specimen comes from a `specimen` line, and each name on such a line has one specimen.
proof fn each_name_has_one_specimen(bytes: [u8], parsed: legacy.File) {
  require parsed == legacy.parse(bytes)

  spec lines = layout.file_lines(bytes)
  claim every specimen in parsed.specimens {
    layout.specimen_name(lines[layout.start_of(specimen.entries[0])]) == specimen.name
  }

  claim every name: [u8] {
    parsed.specimens.count(specimen => specimen.name == name)
      == if layout.has_specimen(lines, name) { 1 } else { 0 }
  } by {
    prove layout.has_specimen(lines, name)
      == any specimen in parsed.specimens { specimen.name == name }
  }
}

proof fn specimens_keep_their_notes(bytes: [u8], parsed: legacy.File, decided: Decided) {
  require parsed == legacy.parse(bytes)

  spec lines = layout.file_lines(bytes)
  claim every specimen in parsed.specimens {
    rules.converted_specimen(specimen, decided)
      .starts_with(layout.noted_specimen_line(lines, layout.first_use_of(specimen)))
  } by {
    rules.converted_specimen_keeps_its_notes(lines, specimen, decided)
  }
}

proof fn repeats_cuts_and_joins_are_unsound(bytes: [u8], parsed: legacy.File, decided: Decided) {
  require parsed == legacy.parse(bytes)

  spec lines = layout.file_lines(bytes)

  // A repeated name gives a second entry, whose first line is a fault.
  claim every specimen in parsed.specimens {
    if layout.repeats_specimen(lines, specimen.name) { not rules.is_sound(specimen, decided) }
  } by {
    prove not rules.is_sound_line(specimen.entries[1].lines[0], specimen.entries[1], true, decided)
  }

  claim every specimen in parsed.specimens {
    every entry in specimen.entries {
      if layout.ends_in_short_mask(lines)
          and not decided.has(lines.size)
          and 0 <= layout.start_of(entry) < lines.size
          and not layout.has_any_specimen(lines[layout.start_of(entry) + 1..]) {
        not rules.is_sound(specimen, decided)
      }
    }
  } by {
    rules.cut_entry_is_unsound(lines, entry, decided)
  }

  claim every specimen in parsed.specimens {
    every entry in specimen.entries {
      if layout.has_joined_line_below(lines, layout.start_of(entry)) {
        not rules.is_sound(specimen, decided)
      }
    }
  } by {
    rules.joined_entry_is_unsound(lines, entry, decided)
  }
}

// Matching only claims that a decision was made for some specimen. It's the one that has its line.
proof fn decisions_stay_in_their_specimens(
  bytes: [u8],
  parsed: legacy.File,
  given: [FitLine],
  decided: Decided,
) {
  require parsed == legacy.parse(bytes)
  require every number, decision in decided {
    any specimen in parsed.specimens {
      decision_rules.was_decided(given, specimen, number, decision)
    }
  }

  spec lines = layout.file_lines(bytes)
  claim every specimen in parsed.specimens {
    every entry in specimen.entries {
      every line in entry.lines {
        if decided.get(line.number) is some(decision) {
          decision_rules.was_decided(given, specimen, line.number, decision)
        }
      }
    }
  } by {
    spec decision = decided.get(line.number) else :drop
    prove every owner in parsed.specimens {
      if decision_rules.was_decided(given, owner, line.number, decision) {
        owner.name == specimen.name
      }
    } by {
      decision_rules.decision_stays_in_its_specimen(
        lines, given, owner, entry, line.number, decision,
      )
    }
  }
}

// This carries the facts above over from the specimens that were read to those that are converted.
proof fn converted_specimens_were_sound(
  parsed: legacy.File,
  decided: Decided,
  conversion: Conversion,
) {
  require conversion == file(parsed, decided)

  spec sound = parsed.specimens.filter(specimen => rules.is_sound(specimen, decided))
  claim every at, converted in conversion.converted {
    any specimen in parsed.specimens {
      specimen.name == converted.name
        and rules.is_sound(specimen, decided)
        and converted.bytes == rules.converted_specimen(specimen, decided)
    }
  } by {
    prove parsed.specimens.has(sound[at]) and rules.is_sound(sound[at], decided)
  }
}
