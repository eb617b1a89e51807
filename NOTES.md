# Notes

## Open questions about the spec
1. **What do the lab's files really look like?** SPEC.md gives neither layout, and no sample came
   with it, so both are this program's own. Compare them with a real file before relying on them.
2. **Which bit is the first step?** Taken to be the lowest, so mask `1` is the first step listed.
3. **What becomes of a specimen with both good and bad fits?** It may appear only once, so all of it
   is left out of the converted file, and the report lists each of its bad fits.
4. **Is a name in two files one specimen?** Taken to be two, as labs reuse names such as `1a` from
   site to site. Within one file, a repeated name is one specimen, and is reported.

## Rules that must always hold
1. A converted fit uses just the steps that I chose: its ranges give back the same mask.
2. My line fit is accepted exactly when its steps are one consecutive run. If it has gaps, the
   report names the specimen and the missing steps. A plane fit may skip steps.
3. A mask with bits beyond my specimen's last step is rejected, never trimmed.
4. Every specimen appears once, either in the converted file or in the report.
5. My legacy files are never changed, and I never get half of a conversion.
