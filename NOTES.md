# Notes

## Open questions about the spec
None.

## Rules that must always hold
1. A converted fit uses just the steps that I chose: its ranges give back the same mask.
2. My line fit is accepted exactly when its steps are one consecutive run. If it has gaps, the
   report names the specimen and the missing steps. A plane fit may skip steps. A mask that's
   unreadable, because it isn't hex or may be cut off, has no steps to judge, and is rejected.
3. A mask with bits beyond my specimen's last step is rejected, never trimmed.
4. Every specimen appears once, either in the converted file or in the report, whatever its file is
   called.
5. My legacy files are never changed, and I never get half of a conversion.
6. A comment directly above a specimen, other than the heading, is in the converted file exactly when
   that specimen is, and still directly above it.
7. If my file is cut off inside a mask of up to 32 digits, that fit is never converted.
8. A converted specimen's fit differs from its mask, or is dropped, only where I decided so for that
   very fit. If replaced, it has exactly the steps that I named. Either way, its old line is in the
   converted file.
9. Giving a run's decisions.txt back unedited, for the same legacy folder, gives the same converted
   files and report.
10. A converted file has the same bytes however deep its legacy file lies, given the same decisions.
11. `--subfolders` is the only way into a subfolder. A run without it gives what it did before there
    was such an option, apart from the usage text, rules 12 to 14 and an option that's given twice.
12. A specimen with a line that looks joined is never converted, whatever I decide.
13. In a folder that the run enters, a hidden link that leads to a legacy file without leaving LEGACY
    is never ignored.
14. Wherever my decisions file is cut, no fit gets other steps than the whole file gave it.

Rules 1, 2, 3 and 7 yield to my decision, for that fit alone. The steps that I name for a line fit
still have to be consecutive.

## Other rules that a user would notice
- The layout is the one in README.md, and a mask's lowest bit is the first step.
- One bad fit keeps its whole specimen out until I decide it, and the report lists each of its bad
  fits that's undecided.
- A name in two files is two specimens. Within one file, a repeated name is one, and is reported.
- A misspelled `specimen` line starts no specimen, and rejects the one above it.
- A line that looks joined is quoted even if no specimen is above it, or its file has none and is
  skipped. It's never a note or a heading. The space or tab after its `specimen` counts even at the
  line's end.
- A step's name ends at its first colon. If it ends in 0x1A or a byte-order mark, it rejects its
  specimen, and the report says why.
- A line or plane fit of just one step is accepted. Whether a fit is good science isn't judged.
- A specimen may have no fits, or more than 128 steps, though a mask reaches only the first 128.
- All of a file's specimens that have no name are reported together, and are counted as one.
- A fit's mask counts all of its specimen's steps, even those that are listed below the fit.
- Keywords are in lower case. Names are compared byte for byte, without the spaces around them.
- Lines may end in LF, CR LF or CR, and any encoding that extends ASCII is kept.
- Elsewhere inside a line, 0x1A and a byte-order mark are bytes like any other, unless they make it
  look joined. The mark that opens a file opens its converted file too, even if the first specimen is
  rejected.
- The report is UTF-8. Bytes that aren't, invisible characters and the brackets `‹` and `›` are shown
  as a hex code for each byte, as in `100 ‹b0›C`. In a quoted line, a tab is shown as a space.
- Before the first specimen, a line that isn't blank or a comment is reported and left out.
- A file whose specimens are all rejected gets no converted file.
- Pipes, links to folders and files with no specimen are skipped, and the report lists them. So are
  subfolders, without `--subfolders`.
- With `--subfolders`, each folder's entries are taken in the order of their names, with a subfolder's
  files in its place. A subfolder is never reported or counted, even if it's empty, and one that can't
  be read stops the run. The report, the worksheet and a `file` line name a file by its path from
  LEGACY, and its converted file is directly in converted/, with `-` for each `/`.
- A converted file's number counts the run's renamed files, and skips any that would make it another
  legacy file's name. A file with nothing converted takes no name, so deciding its fits can change
  which file is renamed. Renaming leaves nothing out, so it doesn't change the exit code.
- A file that can't be read, such as a link out of LEGACY, stops the run, and nothing is written.
- An ordinary file whose name begins with a dot is read, and stops the run if it can't be. If it has
  a `specimen` line or one that looks joined, it's treated as any other, and keeps its name. So is a
  link to such a file that stays inside LEGACY. A link that may or may not leave is reported. All else
  with such a name is ignored without a word, even a folder of legacy files. That holds at every depth.
  LEGACY is refused if it has nothing else in it, or with `--subfolders`, nothing else but subfolders.
- A hidden link into a folder that I may not enter stops the run, whatever is there, but one to that
  folder itself is ignored. A chain of more than 40 links counts as a loop.
- The output folder has to be new or empty, in a folder that exists, and can't be named as `.`.
  An empty one is replaced, so it can lose permissions that were set for sharing it with a group.
- A converted file has no masks, so if it's converted again, its fits are reported and not misread.
- In a decisions file, a file or a specimen may be named more than once, and its fits' lines add up.
  A `file` or `specimen` line needs a name, but one with no fit's line below it needn't match anything.
- A `file` line ends the `specimen` line above it, so a fit's line directly below one is a mistake.
- An `undecided` line needs a fit to go to, as any other does, and so counts among the lines for fits
  that share a kind and name. If those lines are too few, each is a mistake. If they're too many, the
  extra ones are.
- A `steps` line with no ending is said to be cut off, whatever else is wrong with it. It still counts
  among the lines for fits that share a kind and name.
- A range in a decision may begin and end at the same step. A step whose name is shared needs its
  number, as in `20 mT #2`, and any other can't have one.
- The worksheet gives my steps in the usual form, and doesn't keep my comments. Its names, and the
  steps in its comments, are in their legacy file's encoding. Faults are worded as in the report.
- A file's path can't be written on a `file` line if it has a line ending in it, begins or ends with
  a space, or ends in a mark. If only such files have rejected fits, there's no worksheet.
