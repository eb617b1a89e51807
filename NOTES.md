# Notes

## Open questions about the spec
- **Should a hidden link that leaves the folder stop the run, as other such links do?** The program
  may not look outside the folder, so it can't tell one from a broken link, and ignores both. If it
  leads to a legacy file, that file's specimens aren't converted or reported.
- **Should a step's name be allowed to end in an invisible mark,** as in `step NRM‹1a›: 351.2`? It is,
  since that mark is inside its line. But the name can end a converted fit's line, where a tool that
  ignores such marks would read it as `NRM`, which might be another step.

## Rules that must always hold
1. A converted fit uses just the steps that I chose: its ranges give back the same mask.
2. My line fit is accepted exactly when its steps are one consecutive run. If it has gaps, the
   report names the specimen and the missing steps. A plane fit may skip steps. A mask that's
   unreadable, because it isn't hex or may be cut off, has no steps to judge, and is rejected.
3. A mask with bits beyond my specimen's last step is rejected, never trimmed.
4. Every specimen appears once, either in the converted file or in the report, whatever its file is
   called.
5. My legacy files are never changed, and I never get half of a conversion.
6. A comment directly above a specimen, other than the heading, is in the converted file exactly when
   that specimen is, and still directly above it.
7. If my file is cut off inside a mask of up to 32 digits, that fit is never converted.

## Other rules that a user would notice
- The layout is the one in README.md, and a mask's lowest bit is the first step.
- One bad fit keeps its whole specimen out, and the report lists each of its bad fits.
- A name in two files is two specimens. Within one file, a repeated name is one, and is reported.
- A misspelled `specimen` line starts no specimen, and rejects the one above it.
- A step's name ends at its first colon.
- A line or plane fit of just one step is accepted. Whether a fit is good science isn't judged.
- A specimen may have no fits, or more than 128 steps, though a mask reaches only the first 128.
- All of a file's specimens that have no name are reported together, and are counted as one.
- A fit's mask counts all of its specimen's steps, even those that are listed below the fit.
- Keywords are in lower case. Names are compared byte for byte, without the spaces around them.
- Lines may end in LF, CR LF or CR, and any encoding that extends ASCII is kept.
- Inside a line, 0x1A and a byte-order mark are bytes like any other. The mark that opens a file
  opens its converted file too, even if the first specimen is rejected.
- The report is UTF-8. Bytes that aren't, invisible characters and the brackets `‹` and `›` are shown
  as a hex code for each byte, as in `100 ‹b0›C`. In a quoted line, a tab is shown as a space.
- Before the first specimen, a line that isn't blank or a comment is reported and left out.
- A file whose specimens are all rejected gets no converted file.
- Subfolders, pipes and files with no specimen are skipped, and the report lists them.
- A file that can't be read, such as a link out of the folder, stops the run, and nothing is written.
- An ordinary file whose name begins with a dot is read, and stops the run if it can't be. If it has
  a `specimen` line, it's treated as any other, and keeps its name. So is a link to such a file that
  stays inside the folder. All else with such a name is ignored without a word, and a folder with
  nothing else in it is refused.
- The output folder has to be new or empty, in a folder that exists, and can't be named as `.`.
  An empty one is replaced, so it can lose permissions that were set for sharing it with a group.
- A converted file has no masks, so if it's converted again, its fits are reported and not misread.
