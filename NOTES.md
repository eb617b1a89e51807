# Notes

## Open questions about the spec
- If OUT's disk ignores case, two converted files' names can clash. With `--subfolders`, the error names
  the file. Without it, the error says that OUT has to be a new or empty folder, which misleads. Should
  it name the file then too?

## Rules that must always hold
1. A converted fit uses just the steps that I chose: its ranges give back the same mask.
2. My line fit is accepted exactly when its steps are one consecutive run. If it has gaps, the
   report names the specimen and the missing steps. A plane fit may skip steps.
3. A mask is rejected, and never trimmed, if it has bits beyond my specimen's last step, if it isn't
   hex, or if my file is cut off inside it and it had up to 32 digits.
4. Only my decision for that very fit overrides rules 1 to 3. The fit is then dropped, or has exactly
   the steps that I named, which for a line fit still have to be consecutive. Either way, its old line
   is in the converted file.
5. Wherever my decisions file is cut, no fit gets other steps than the whole file gave it.
6. Giving a run's decisions.txt back unedited, for the same legacy folder, gives the same converted
   files and report.
7. Every specimen appears once, either in the converted file or in the report, whatever its file is
   called. So in a folder that the run enters, a hidden link that leads to a legacy file without
   leaving LEGACY is never ignored.
8. A specimen with a line that looks joined is never converted, whatever I decide.
9. A comment directly above a specimen, other than the heading, is in the converted file exactly when
   that specimen is, and still directly above it.
10. `--subfolders` is the only way into a subfolder. A converted file has the same bytes however deep
    its legacy file lies, given the same decisions.
11. My legacy files are never changed, and I never get half of a conversion.

## Other rules that a user would notice
These are the ones that neither SPEC.md nor README.md gives.

### Legacy files
- Keywords are in lower case. Names are compared byte for byte, without the spaces around them.
- Lines may end in LF, CR LF or CR, and any encoding that extends ASCII is kept.
- Inside a line, 0x1A and a byte-order mark are bytes like any other, unless they make it look joined.
  The mark that opens a file opens its converted file too, even if the first specimen is rejected.
- Before the first specimen, a line that isn't blank or a comment is reported and left out.
- A name in two files is two specimens. Within one file, a repeated name is reported and counted as one
  specimen, and so are all of those that have no name.
- A specimen may have no fits, or more than 128 steps, though a mask reaches only the first 128.
- A fit's mask counts all of its specimen's steps, even those that are listed below the fit.
- A line or plane fit of just one step is accepted. Whether a fit is good science isn't judged.
- A line that looks joined starts no specimen, and is never a note or a heading. The space or tab after
  its `specimen` counts even at the line's end. A `specimen` line never looks joined.
- A converted file has no masks, so if it's converted again, its fits are reported and not misread.

### Folders and links
- Pipes and files with no specimen are skipped, and the report lists them. A subfolder that's entered is
  never reported or counted, even if it's empty.
- A link to a file may lead anywhere in LEGACY. A hidden link that's broken or loops is ignored, and a
  chain of more than 40 links counts as a loop.
- A file or a subfolder that can't be read stops the run, with an error that names it, and nothing is
  written. That goes for a hidden file too, for a link out of LEGACY that isn't hidden, and for a hidden
  link that a locked folder or a failing disk keeps from being followed, whatever is at its end. A hidden
  link to the locked folder itself is ignored.
- A full path, in a hidden link or in a link on its way, is followed if it begins with LEGACY's real
  path, or with LEGACY as it was typed in full. If LEGACY was typed as `lab/in`, it's also followed if it
  begins with the working folder's real path and then `lab/in`, but it's skipped if it goes on to leave.
  Any other is ignored if it ends in a slash or names something directly in a folder above LEGACY, and is
  otherwise skipped.
- LEGACY is refused if it has nothing but ignored names in it, or with `--subfolders`, nothing but those
  and subfolders.
- OUT has to be in a folder that exists, and can't be named as `.`. An empty one is replaced, so it can
  lose permissions that were set for sharing it with a group.

### Results
- A file with nothing converted gets no converted file and takes no name, so deciding its fits can
  change which file is renamed.
- A converted file's number counts the run's renamed files, and skips any that would make it another
  legacy file's name.
- The report is UTF-8. Bytes that aren't, invisible characters and the brackets `‹` and `›` are shown
  as a hex code for each byte, as in `100 ‹b0›C`. In a quoted line, a tab is shown as a space.
- The worksheet gives my steps in the usual form, and doesn't keep my comments. Its names, and the
  steps in its comments, are in their legacy file's encoding. Faults are worded as in the report. A run
  that has no fit to list writes no worksheet.

### Decisions
- Line endings, marks and names work as in legacy files, but no line looks joined.
- A decisions file that can't be read stops the run.
- A file or a specimen may be named more than once, and its fits' lines add up. A `file` or `specimen`
  line needs a name, but one with no fit's line below it needn't match anything.
- A `file` line ends the `specimen` line above it, so a fit's line directly below one is a mistake.
- Every fit's line needs a fit to go to, and counts among the lines for fits that share a kind and name,
  even if it's `undecided` or cut off. If those lines are too few, each is a mistake. If they're too
  many, the extra ones are.
- A `steps` line with no ending is said to be cut off, whatever else is wrong with it. Spaces or marks
  at its end are no ending. Other lines need none.
- A range may begin and end at the same step. A step whose name is shared needs its number, as in
  `20 mT #2`, and any other can't have one.
