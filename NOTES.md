# Notes

## Open questions about the spec
1. **What do the lab's files really look like?** SPEC.md gives neither layout, and no sample came
   with it, so both are this program's own. Compare them with a real file before relying on them.
2. **Which bit is the first step?** Taken to be the lowest, so mask `1` is the first step listed.
3. **What becomes of a specimen with both good and bad fits?** It may appear only once, so all of it
   is left out of the converted file, and the report lists each of its bad fits.
4. **Is a name in two files one specimen?** Taken to be two, as labs reuse names such as `1a` from
   site to site. Within one file, a repeated name is one specimen, and is reported.
9. **Can a step's name have a colon in it?** Taken to be no, so `step AF:10` and `step AF:20` are both
   named `AF`, and a range over them reads `AF #1 through AF #2`.

## Rules that must always hold
1. A converted fit uses just the steps that I chose: its ranges give back the same mask.
2. My line fit is accepted exactly when its steps are one consecutive run. If it has gaps, the
   report names the specimen and the missing steps. A plane fit may skip steps. A mask that's
   unreadable, because it isn't hex or may be cut off, has no steps to judge, and is rejected.
3. A mask with bits beyond my specimen's last step is rejected, never trimmed.
4. Every specimen appears once, either in the converted file or in the report, whatever its file is
   called.
5. My legacy files are never changed, and I never get half of a conversion.
6. A comment directly above a specimen, other than the heading, is in the converted file exactly when
   that specimen is, and still directly above it.
7. If my file is cut off inside a mask of up to 32 digits, that fit is never converted.

## Other rules that a user would notice
- A line or plane fit of just one step is accepted. Whether a fit is good science isn't judged.
- A specimen may have no fits, or more than 128 steps, though a mask reaches only the first 128.
- All of a file's specimens that have no name are reported together, and are counted as one.
- A fit's mask counts all of its specimen's steps, even those that are listed below the fit.
- Keywords are in lower case. Names are compared byte for byte, without the spaces around them.
- Lines may end in LF, CR LF or CR, and any encoding that extends ASCII is kept.
- Inside a line, 0x1A and a byte-order mark are bytes like any other. The mark that opens a file
  opens its converted file too, even if the first specimen is rejected.
- The report is UTF-8. Bytes that aren't, invisible characters and the brackets `‹` and `›` are shown
  as a hex code for each byte, as in `100 ‹b0›C`. In a quoted line, a tab is shown as a space.
- Before the first specimen, a line that isn't blank or a comment is reported and left out.
- A file whose specimens are all rejected gets no converted file.
- Subfolders, pipes and files with no specimen are skipped, and the report lists them.
- A file that can't be read, such as a link out of the folder, stops the run, and nothing is written.
- An ordinary file whose name begins with a dot is read, and stops the run if it can't be. If it has
  a `specimen` line, it's treated as any other, and keeps its name. So is a link to such a file that
  stays inside the folder. All else with such a name is ignored without a word, and a folder with
  nothing else in it is refused.
- The output folder has to be new or empty, in a folder that exists, and can't be named as `.`.
  An empty one is replaced, so it can lose permissions that were set for sharing it with a group.
- A converted file has no masks, so if it's converted again, its fits are reported and not misread.
