# demag-ranges

Older paleomagnetism software saved the demagnetization steps of each fit as a 128-bit hex mask.
Current tools want named ranges, such as `NRM through 60 mT`. This command converts a folder of the
old files, and reports each specimen that it can't convert. It never changes your legacy files.

No real lab file has been tried, so compare one of yours with the example below.

## Converting a folder

Build the program with `stet build`, which writes tmp/main. The example folder has one legacy file:

    $ cat example/site4.txt
    # Site 4, AF demagnetization
    specimen SV04a
    step NRM: 351.2 54.1 2.31e-3
    step 20 mT: 349.8 55.0 1.62e-3
    step 40 mT: 350.4 54.6 8.90e-4
    step 60 mT: 352.0 53.9 3.15e-4
    line ChRM: mask 0000000000000000000000000000000f
    plane circle: mask 0000000000000000000000000000000d

    specimen SV04b
    step NRM: 12.7 48.3 1.94e-3
    step 20 mT: 8.1 50.2 1.20e-3
    step 40 mT: 6.9 51.0 6.44e-4
    line ChRM: mask 00000000000000000000000000000005

Give the program the legacy folder, LEGACY, and a new or empty folder outside it, OUT:

    $ tmp/main example tmp/result
    1 specimen converted, 1 rejected. See report.txt in tmp/result for what was left out.

In the converted file, each mask has become ranges, and the other lines are copied byte for byte:

    $ grep steps tmp/result/converted/site4.txt
    line ChRM: steps NRM through 60 mT
    plane circle: steps NRM; 40 mT through 60 mT

A plane fit may skip steps, but a line fit may not. So the second specimen is in the report instead:

    $ cat tmp/result/report.txt
    1 specimen converted, 1 rejected

    site4.txt: specimen SV04b
      line 14: line fit "ChRM" isn't consecutive, and is missing 20 mT

A specimen is rejected whole if a line fit has gaps, if a mask is empty, isn't valid or goes beyond
the last step, or if one of its lines can't be understood. The report gives every reason.

The exit code is 0 if everything was converted, and 1 if something was left out. It's 2 if the run
couldn't be finished, an option is given twice or your decisions have a mistake.

## Deciding rejected fits

If all of a specimen's faults are in its fits, you can say what to do with them, without editing the
legacy file. The run lists those fits as `undecided` in a worksheet, decisions.txt. Its comments give
the specimen's steps, each fit's faults and the steps that its mask did choose. Fill it in with any
editor, and run again into a new folder:

    $ sed 's/: undecided/: steps NRM through 40 mT/' tmp/result/decisions.txt > tmp/mine.txt
    $ tmp/main example tmp/second --decisions tmp/mine.txt
    2 specimens converted, 0 rejected, 1 fit decided

    $ tail -2 tmp/second/converted/site4.txt
    # was: line ChRM: mask 00000000000000000000000000000005
    line ChRM: steps NRM through 40 mT

A specimen is converted once all of its rejected fits are decided. Until then it's reported, with only
the undecided ones. Each run's worksheet has your decisions in it, so you can carry on from there.

| Line | Meaning |
|-|-|
| `file NAME` | The lines below are about this legacy file. |
| `specimen NAME` | They're about this specimen of it. A fit's line needs both above it, in this order. |
| `line NAME: steps RANGES` | The ranges replace the mask. The old line is kept above them, after `# was: `. |
| `line NAME: drop` | The fit is left out. It becomes `# dropped: ` and its old line, and then a blank line. |
| `line NAME: undecided` | The fit stays rejected, as it does if it has no line. |

For a plane fit, write `plane` in place of `line`. If several rejected fits of a specimen share a kind
and name, give a line for each, in order, or for none. Ranges are named as in a converted file, and
may overlap or come in any order. Each must run forward, within the first 128 steps, and a line fit's
steps must together be consecutive. A `steps` line needs a line ending, even if it's the last, since
the file may have been cut off in it. Comments, blank lines and spaces work as in legacy files.

Keep the decisions file outside LEGACY. If one of its lines isn't understood, breaks a rule or has no
rejected fit to go to, nothing is written, and the error quotes each such line with its reason.

## Legacy files

Each line of a legacy file is blank, or is one of these:

| Line | Meaning |
|-|-|
| `specimen NAME` | This starts a specimen. |
| `step NAME` or `step NAME: MEASUREMENTS` | This is its next step. The name can't have `;`, `#` or the word `through` in it, or end in a mark. |
| `line NAME: mask HEX` | This is a line fit. The mask's lowest bit is the first step. Leading zeros and `0x` are optional. |
| `plane NAME: mask HEX` | This is a plane fit, whose mask is written the same way. |
| `# TEXT` | This is a comment. |

If two steps share a name, a range calls the second one `20 mT #2`.

Spaces at either end of a line are ignored in reading, and are copied with the line. So are two
invisible *marks*, which are the DOS end-of-file byte (0x1A) and the UTF-8 byte-order mark.

A hidden file, whose name begins with a dot, is treated like any other if it has a `specimen` line or
a line that [looks joined](#damaged-files). So is a hidden link to such a file inside LEGACY. Other
hidden names, such as `.DS_Store` and `.git`, are ignored.

## Subfolders

Subfolders are skipped and reported, unless you add `--subfolders`, which takes in the files at any
depth. The report, the worksheet and a decision's `file` line then name a file by its path from
LEGACY, as in `site2/core1.txt`. Each folder's entries come in the order of their names, with a
subfolder's files in its place. A hidden folder is still ignored, and a link to a folder is skipped.

The converted files all go directly in converted/, with `-` for every `/`, as in `site2-core1.txt`.
If an earlier file of the run got that name, or it's longer than 255 bytes, a number is put in front,
as in `1~site2-core1.txt`, and the name's start is cut to fit. The summary counts such files as
renamed, and the report ends with each one's path and name. That alone leaves the exit code at 0.

## Limits

A lab may well meet these. The [rare limits](#rare-limits) are at the end of this page.

- **A decision is applied even if its fit's mask has since changed.** It goes by names alone, so check
  your decisions again if you replace a legacy file.
- **`--subfolders` takes in earlier results that are kept in the archive,** as if they were legacy
  files. Keep results outside it.
- **A decision has to be in its legacy file's encoding,** or a name such as `100 °C` won't match. The
  worksheet is written that way, so don't let your editor convert it.
- **A UTF-16 file isn't understood.** It's reported as skipped, but a hidden one is ignored.
- **A step's name ends at its first colon.** `step AF:10` and `step AF:20` are both named `AF`, so a
  range over them reads `AF #1 through AF #2`.
- **A misspelled `specimen` line starts no specimen, and rejects the one above it.** The report
  quotes the line under that one, and doesn't count it.
- **Only the comments directly above a `specimen` line go with that specimen.** An unbroken run of
  them is its notes, and is copied or left out with it. But a run with nothing but blank lines above
  it is the file's heading, and is copied even if the first specimen is rejected. Other comments, and
  blank lines, go with the specimen above them, or are copied if there's none.
- **Every file is read whole,** even a hidden one, so keep very large ones out of LEGACY. A run needs
  about six times as much memory as its largest file, and up to about 27 times if the lines are short.
  Memory also grows with the report and the decisions.

## What's proved, and what's tested

A proof covers every possible file, while a test covers only those that it tries. The proofs can't show
that a lab's files follow the layout above.

### Proved, for every run that finishes

- **No specimen is lost.** Each name on a `specimen` line is either converted or rejected, just once.
  A specimen is converted exactly when all of its fits are accepted or decided, its other lines are
  sound, and it has a name that the file uses once. One with a line that looks joined is never converted.
- **The ranges give back the mask.** Reading a converted fit's ranges gives exactly the steps of its
  mask, or those that you named. Each name in a range stands for just one step.
- **The right fits are accepted.** Of those with a readable mask, a line fit is accepted exactly when
  its set bits are one consecutive run within its own specimen's steps, and a plane fit exactly when it
  has a set bit, and none beyond them.
- **A mask is never trimmed.** It's unreadable exactly when it isn't a hex number of at most 128 bits, or
  the file ends in it and it has fewer than 32 digits. If the file ends in such a short mask, its last
  specimen is never converted, unless you decided that fit.
- **Lines are read as the two tables say,** whatever spaces and marks are at their ends. That goes for
  each legacy line that doesn't look joined, and for each fit's line in a decisions file. Comments go
  with specimens as the limits above say, and any other line goes with the specimen above it.
- **Nothing else in a specimen changes.** Only what follows a fit's colon is rewritten, except that a
  decided fit leaves its old line in a comment. The converted file has the opening comments and then
  each converted specimen, in order, with its own notes directly above it, and no rejected specimen's.
- **The report names every faulty line.** Each rejected specimen gets one section, which names it and
  lists its faulty lines and no others. A decided fit isn't faulty. For a line fit with gaps, it names
  exactly the missing steps. Specimens or steps with different names are never written the same way.
- **A fit is only replaced or dropped if you asked for that,** by its file, specimen, kind and name. It
  has to be a rejected fit, in a specimen whose faults are all in its fits. Several with the same kind
  and name take your lines in order. Steps are only taken from a line that has its ending.
- **Every sound decision takes effect.** If its specimen exists, a decision is refused exactly when it
  has no such fit to go to, isn't understood, is a `steps` line with no ending or has ranges that break
  a rule.
- **No file is passed over,** unless it's hidden. Each entry of a folder that the run enters is
  reported as skipped, is entered in its turn, or is read. What's read goes to the report, and its
  converted specimens go to be saved. A hidden name is only ignored if it has no `specimen` line and none
  that looks joined, or if the run judges that it leads to no ordinary file, or out of LEGACY.
- **No two converted files get one name,** and no name has a slash. A file gets its usual name whenever
  that's free and fits in 255 bytes. A renamed file never takes another file's usual name.
- **The exit code is 1** if the report has anything that was left out, and otherwise it's 0.
- **Nothing is written until OUT has been found to be outside LEGACY,** which every run checks.

The proofs take these terms' meanings from [layout.stet](src/layout.stet), [rules.stet](src/rules.stet),
[read_back.stet](src/read_back.stet), [decision_layout.stet](src/decision_layout.stet) and
[decision_rules.stet](src/decision_rules.stet).

### Only tested

Generated folders go through the whole command, and are compared with a model. Those and the written
examples check the following.

- The legacy files are unchanged, and OUT appears whole or not at all, despite a kill, a power cut, a
  failing disk or a second run at the same time.
- The report gives the right reason for a fault other than a gap. Its wording, its summary, its file
  names that aren't ASCII and the characters that it shows as codes are right too.
- The worksheet lists the right fits, and giving it back unedited changes nothing.
- Each mistake in a decisions file is quoted and stops the run, with nothing written. Only examples test
  this. Wherever that file is cut, no fit gets other steps than the whole file gave it.
- The right paths are read, and only folders, special files and hidden links that may leave are skipped
  unread. One report gathers all of the files, and what goes to be saved reaches the disk.
- Subfolders are entered just when you ask, and their files come once each and in order. A converted
  file has the same bytes at any depth.
- A name that's too long is cut to fit, one list of names serves the whole run, and the report gives
  the new names.
- The run judges rightly where a hidden name leads, so a hidden link to a legacy file is never ignored
  unless it leaves LEGACY. Hidden files with no specimen stay out of the report.
- A line that looks joined is quoted even if its file has no `specimen` line.
- A run finishes without a crash, even on damaged input. It takes about a second for 21,000 specimens in
  80 MB, and about six for 100,000 small files in 2,000 folders.

`stet prove` checks the proofs, and `stet test --scripts` runs the tests, including this page's example.
The tests of whole runs are in [src/end_to_end](src/end_to_end), with a file for each subject.

## Rare limits

### Damaged files

- If a file's very last byte is a digit of a mask that has fewer than 32 digits, the file may have been
  cut off, so that fit is rejected. If it's whole, decide the fit. Any other cut can go unnoticed, and so
  can that one if a line ending or an end-of-file byte was later added.
- Joining two files can put a `specimen` line in the middle of another. A line *looks joined* if
  `specimen` and a space or tab directly follow a mark in a comment, or a mark, an ASCII letter or a
  digit in a step's line or after a fit's colon. It rejects the specimen above it, whose fits can't then
  be decided. Split the line, or reword it if it's sound, as `step NRM: 1 2 subspecimen 3` is.
- Other joins go unnoticed, as in `54.specimen B`, and the second specimen's steps and fits then go to
  the first. So read the line that the report quotes before you decide a fit with an unreadable mask.

### Links

- A hidden link that leaves LEGACY is ignored, even if it comes back or leads to a legacy file. Put a
  copy of that file in the folder.
- A hidden link whose full path may or may not lead into LEGACY is reported as skipped. To have it
  followed, type LEGACY's full path as the link spells it.
- With a relative LEGACY, a hidden link with a full path can also be skipped if the disk fails, and a
  skipped one can print advice about package.stet, which you can ignore.
- A link that stops the run, by leaving LEGACY or entering a locked folder, can also print that advice.

### Names

- A file takes no decisions, and is left off the worksheet, if its path has a line ending in it, a space
  at either end or a mark at its end.
- A run stops at a path that's too long to open, which is about 4,000 bytes on Linux. It also stops if
  two converted files' names differ only in case, and OUT's disk ignores case.
- A legacy file named like `.partial-tree-of-x` stops the run.
- A renamed file with about 60 bytes that aren't UTF-8 can lose its name's start, though it would fit.

### Failures

- If the disk fails at the last sync, the exit code is 2 though OUT is whole.
- If only the last message can't be printed, OUT is whole and the code is 101, or 141 for a closed pipe.
- OUT is put together in `.partial-tree-of-OUT` beside it, and the run writes nowhere else. A run that's
  killed leaves that folder behind, and the next removes it.
