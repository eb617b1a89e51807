# demag-ranges

Converts a folder of legacy paleomagnetism files, whose fits choose their demagnetization steps by
128-bit hex masks, into files with named ranges such as `NRM through 60 mT`. A specimen that can't
be converted goes into a report instead, and you can [decide its fits](#deciding-rejected-fits)
without editing the legacy files.

Build it with `stet build`, which writes tmp/main. Then name the legacy folder and a new one:

    $ tmp/main example tmp/result
    1 specimen converted, 1 rejected. See report.txt in tmp/result for what was left out.

    $ grep steps tmp/result/converted/site4.txt
    line ChRM: steps NRM through 60 mT
    plane circle: steps NRM; 40 mT through 60 mT

    $ cat tmp/result/report.txt
    1 specimen converted, 1 rejected

    site4.txt: specimen SV04b
      line 14: line fit "ChRM" isn't consecutive, and is missing 20 mT

It exits with 0 if everything was converted, 1 if something was left out, and 2 if the run
couldn't be finished, an option is given twice or your decisions have a mistake. If only its last
message can't be printed, the folder is whole and the code is 101, or 141 for a closed pipe.

It needs about six times as much memory as its largest file, or more if the lines are short: 13 times
for steps with no measurements, and 27 for a table of numbers. Every file is read whole, even a
hidden one, so keep very large ones that aren't legacy files out of the folder.

## The files

[example/site4.txt](example/site4.txt) is a legacy file. Each line is blank, or one of these:

| Line | Meaning |
|-|-|
| `specimen NAME` | Starts a specimen. |
| `step NAME` or `step NAME: MEASUREMENTS` | Its next step. The name can't have `;`, `#` or the word `through` in it, or end in one of the two marks below. |
| `line NAME: mask HEX` | A line fit. The mask's lowest bit is the first step. Leading zeros and `0x` are optional. |
| `plane NAME: mask HEX` | A plane fit, which may skip steps. |
| `# TEXT` | A comment. |

Spaces at either end of a line are ignored in reading, and copied with the line. So are a DOS
end-of-file byte (0x1A) and the UTF-8 byte-order mark that's left when files are joined.

In a converted file, each `mask HEX` becomes `steps RANGES`, and the specimen's other lines are
copied byte for byte. If two steps share a name, a range calls the second one `20 mT #2`.

A specimen is rejected whole if a line fit has gaps, if a mask is empty, isn't valid or goes beyond
the last step, or if one of its lines can't be understood. The report gives every reason.

It's also rejected if the file's very last byte is a digit of a mask, and that mask has fewer than
32 digits, since the file may have been cut off. If it's whole, decide that fit.

Joining a file to one that has no last line ending puts its `specimen` line in the middle of another.
So a line *looks joined* if `specimen` and a space or tab directly follow:
- a mark in a comment, or
- a mark, an ASCII letter or a digit, in a step's line or after a fit's colon.

Such a line can't be understood. It starts no specimen, and rejects the one above it, whose fits can't
be decided. The report quotes it. Split the line in two, and run again.

A file whose name begins with a dot is treated like any other if it has a `specimen` line, or one that
looks joined. So is a hidden link that leads to such a file without leaving the legacy folder. If a
folder that you may not enter, or a failing disk, keeps a hidden link from being followed, the run
stops. One that [may or may not leave](#limits) is reported as skipped. Anything else with such a name,
such as `.DS_Store`, `.git` or a link that's broken or loops, is ignored.

## Subfolders

Subfolders are skipped and reported, unless you add `--subfolders`, which takes in the files at any
depth. The report, the worksheet and a decision's `file` line then name a file by its path from the
legacy folder, as in `site2/core1.txt`. Each folder's entries come in the order of their names, with a
subfolder's files in its place.

The converted files all go directly in converted/, with `-` for every `/`, as in `site2-core1.txt`.
If an earlier file of the run got that name, or it's longer than 255 bytes, a number is put in front,
as in `1~site2-core1.txt`, and the name's start is cut to fit. The summary counts such files as
renamed, and the report ends with each one's path and name. That alone leaves the exit code at 0.

A hidden folder is ignored, with all that's in it, and a link to a folder isn't followed. A link to a
file may lead anywhere in the legacy folder. A subfolder that can't be read stops the run.

## Deciding rejected fits

You can decide any rejected fit of a specimen whose faults are all in its fits. A run that meets one
writes a worksheet, decisions.txt, which lists each as `undecided`. Its comments give the specimen's
steps, the fit's faults and the steps that its mask did choose. Fill it in, and run again:

    $ sed 's/: undecided/: steps NRM through 40 mT/' tmp/result/decisions.txt > tmp/mine.txt
    $ tmp/main example tmp/second --decisions tmp/mine.txt
    2 specimens converted, 0 rejected, 1 fit decided

    $ tail -2 tmp/second/converted/site4.txt
    # was: line ChRM: mask 00000000000000000000000000000005
    line ChRM: steps NRM through 40 mT

Comments, blank lines, line endings, spaces, marks and names work as in legacy files, but no line
looks joined.

| Line | Meaning |
|-|-|
| `file NAME` | The legacy file that the lines below are about, by its path if it's in a subfolder. |
| `specimen NAME` | A specimen of that file. A fit's line needs both above it, in this order. |
| `line NAME: steps RANGES` | Replaces the mask. The old line is kept above it, after `# was: `. |
| `line NAME: drop` | Leaves the fit out. It becomes `# dropped: ` and its old line, and then a blank line. |
| `line NAME: undecided` | Leaves it rejected, as having no line does. |

For a plane fit, write `plane` in place of `line`. If several rejected fits of a specimen share a kind
and name, give a line for each, in order, or for none. Ranges are named as in a converted file, and
may overlap or come in any order. Each must run forward, within the first 128 steps, and a line fit's
steps must together be consecutive.

A `steps` line needs a line ending, even if it's the last, since the file may have been cut off in it.
Spaces or marks at its end won't do. Other lines need none.

A specimen is converted once all its rejected fits are decided. Until then it's reported, with only
the undecided ones. Each run's worksheet has your decisions in it, so you can carry on from there.

The run stops with code 2, and nothing is written, if the decisions file is unreadable or inside the
legacy folder, or if a line isn't understood, breaks a rule or has no rejected fit to go to. Standard
error quotes every such line, with its number and reason.

## Limits

- **No real lab file has been tried.** Compare the layout above with one of yours.
- **Only the comments directly above a `specimen` line go with that specimen.** An unbroken run of
  them is its notes, and is copied or left out with it. But a run with nothing but blank lines above
  it is the file's heading, and is copied even if the first specimen is rejected. Other comments, and
  blank lines, go with the specimen above them, or are copied if there's none.
- **A cut outside a mask can go unnoticed.** A file that's cut between two lines, say, just seems to
  have fewer of them. So can a cut after the 32nd digit of a longer mask, or one that a line ending
  or an end-of-file byte was later added to.
- **Some joins go unnoticed,** and the second specimen's steps and fits then go to the first. That
  happens if a space comes directly before `specimen`, or if the first file ends in a `specimen` line or
  in a fit that stops short of its colon. With no mark between the files, it also happens after any
  comment, and after a step or a fit that ends in anything but an ASCII letter or a digit, as in
  `54.specimen B`. Such a fit is rejected for its mask, but you can decide it, so read the line that the
  report quotes.
- **A sound line can look joined,** as `step NRM: 1 2 subspecimen 3` does. Reword it, as in
  `sub-specimen 3`.
- **A misspelled `specimen` line starts no specimen, and rejects the one above it.** The report
  quotes the line under that one, and doesn't count it.
- **A hidden link that leaves the legacy folder is ignored,** even if it leads to a legacy file, whose
  specimens are then neither converted nor reported. Put a copy of that file in the folder. Leaving
  and coming back, as in `../in/a.txt`, counts as leaving.
- **It can't always be told whether a hidden link leaves,** since the run never looks outside the
  legacy folder. The link is then reported as skipped. That only happens if it, or a link on its way,
  has a full path that doesn't begin with the legacy folder's real one, and so may get there through a
  linked folder. Such a path can still be settled in three ways:
  - If it begins with the legacy folder as you typed it in full, it's followed.
  - If you typed it from the working folder, as `lab/in`, and the path begins with the working
    folder's real path and then `lab/in`, it's followed too. But it's skipped if the link goes on to
    leave, or if the disk fails just as that beginning is checked. When a path with `lab/in` in it is
    skipped, you may also see a warning about package.stet, which does no harm.
  - If it ends in a slash, or names something directly in a folder above the legacy one, it's ignored.

  To have a skipped link followed, type the legacy folder's full path as the link spells it.
- **The system's own limits can stop a run with `--subfolders`.** That happens at a path too long to
  open, about 4,000 bytes on Linux, or if two converted files' names differ only in case and the new
  folder's disk ignores case. The error names the file, and nothing is written.
- **A file whose path can't be written on a `file` line takes no decisions,** and is left off the
  worksheet. That's a path with a line ending in it, a space at either end, or a mark at its end.
- **A step's name ends at its first colon.** `step AF:10` and `step AF:20` are both named `AF`, so a
  range over them reads `AF #1 through AF #2`.

## What's proved, and what's tested

In a run that finishes, these are proved for every file:
- **Reading.** Each line is read as the table above says, whatever spaces and marks are at its ends,
  unless it looks joined. Comments directly above a `specimen` line are its notes, unless they're the
  file's heading. Any other line goes with the specimen above it. Every digit of a mask counts, so it's
  never trimmed. A mask is unreadable exactly when it isn't a hex number of at most 128 bits, or the
  file ends in it and it has fewer than 32 digits.
- **Fits.** Of those with a readable mask, a line fit is accepted exactly when its set bits are one
  consecutive run within its own specimen's steps, and a plane fit exactly when it has a set bit,
  and none beyond them. If the file ends in a short mask, its last specimen is never converted,
  unless you decided that fit.
- **Decisions.** A fit is only replaced or dropped if you asked for that, by its file, specimen, kind
  and name. It has to be a rejected fit, in a specimen whose faults are all in its fits. Several with
  the same kind and name take your lines in order. A replaced fit has exactly the steps that you named,
  on a line that has its ending.
- **Mistakes in decisions.** Each fit's line is read as the decisions table says. If its specimen
  exists, the line is a mistake exactly when it has no such fit to go to, isn't understood, is a `steps`
  line with no ending or has ranges that break a rule. Every other `steps` or `drop` for that specimen
  takes effect.
- **Specimens.** One is converted exactly when all of its fits are accepted or decided, its other
  lines are sound, and it has a name that the file uses once. Each name on a `specimen` line is either
  converted or rejected, just once. A specimen with a line that looks joined is never converted,
  whatever you decide.
- **The converted file** has the opening comments and then each converted specimen, in order, with
  its own notes directly above it, and no rejected specimen's. Nothing in a specimen changes but
  what follows a fit's colon, except that a decided fit leaves its old line in a comment, as above.
- **The round trip.** In a converted specimen, each name in a range stands for just one step. Reading
  a fit's ranges back gives exactly the steps of its mask, or those that you named.
- **The report** gets one section for each rejected specimen, which names it and lists each of its
  faulty lines and no others. A decided fit isn't faulty. For a line fit with gaps, it names exactly
  the missing steps. Specimens or steps with different names are never written the same way, whatever
  their encoding.
- **No file is passed over,** unless it's hidden. Each entry of a folder that the run enters is
  reported as skipped, is entered in its turn, or is read. What's read goes to the report, and its
  converted specimens go to be saved. A hidden name, which begins with a dot, is only ignored if it
  has no `specimen` line and none that looks joined, or the run judges that it leads to no ordinary
  file, or out of the legacy folder. That judgment is only tested.
- **The exit code** is 1 if the report has anything that was left out, and otherwise 0.
- **Converted files' names.** No name is given twice, and none has a slash. A file gets its usual
  name, which is its path with `-` for every `/`, whenever that's free and fits in 255 bytes. A renamed
  file never takes another file's usual name. It's only tested that a name that's too long gets cut to
  fit, that a run keeps one list of names for all of its files, and that the report gives the new names.

The proofs take the meaning of a legacy file from [src/layout.stet](src/layout.stet), of a sound
specimen from [src/rules.stet](src/rules.stet), and of written ranges from
[src/read_back.stet](src/read_back.stet). For decisions, they take it from
[src/decision_layout.stet](src/decision_layout.stet) and
[src/decision_rules.stet](src/decision_rules.stet). They can't show that a lab's files follow that
layout.

Where the proofs stop, these are only tested. Generated folders, with odd names, repeats,
comments, marks, line endings, encodings, subfolders and decisions, go through the whole command and
are compared with a model.
- Which reason the report gives for a fault other than a gap, the rest of its wording, its summary
  line, file names that aren't ASCII, and which characters it shows as codes such as `‹b0›`.
- That the right path is read, that only folders, special files and hidden links that may leave are
  skipped unread, that one report gathers all of the files, and that what goes to be saved reaches the
  disk.
- That subfolders are entered just when you ask, that their files come once each and in order, and
  that a converted file has the same bytes at any depth.
- That a hidden link to a legacy file is never ignored unless it leaves. This is tested on generated
  chains of links, and other links on examples.
- What the worksheet holds, and that giving it back unedited gives the same converted files and report.
- That each mistake in a decisions file is quoted and stops the run, with nothing left written. This
  is tested on examples, since the generated decisions have no mistakes.
- That wherever a decisions file is cut, no fit gets other steps than the whole file gave it.
- That hidden files with no specimen are left out of the report, and that a line that looks joined is
  quoted even if its file has no `specimen` line.
- The legacy files are unchanged. The new folder appears whole or not at all, despite a kill, a power
  cut, a failing disk or a second run at the same time.
- That a run finishes without a crash, even on damaged input. 21,000 specimens in 80 MB take about a
  second, and 100,000 small files in 2,000 folders about six.

Checked at run time: the new folder has to be outside the legacy one. That nothing is written before
that check has passed is proved. The run writes only to the new folder, and to `.partial-tree-of-OUT`
beside it, where it's put together. A run that's killed leaves that behind, and the next removes it.
