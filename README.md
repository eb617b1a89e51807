# demag-ranges

Converts a folder of legacy paleomagnetism files, whose fits choose their demagnetization steps by
128-bit hex masks, into files with named ranges such as `NRM through 60 mT`. A specimen that can't
be converted goes into a report instead.

Build it with `stet build`, which writes tmp/main. Then name the legacy folder and a new one:

    $ tmp/main example tmp/result
    1 specimen converted, 1 rejected. See report.txt in tmp/result for what was left out.

    $ grep steps tmp/result/converted/site4.txt
    line ChRM: steps NRM through 60 mT
    plane circle: steps NRM; 40 mT through 60 mT

    $ cat tmp/result/report.txt
    1 specimen converted, 1 rejected

    site4.txt: specimen SV04b
      line 14: line fit "ChRM" isn't consecutive, and is missing 20 mT

It exits with 0 if everything was converted, 1 if the report lists something, and 2 if the run
couldn't be finished.

## The files

[example/site4.txt](example/site4.txt) is a legacy file. Each line is blank, or one of these:

| Line | Meaning |
|-|-|
| `specimen NAME` | Starts a specimen. |
| `step NAME` or `step NAME: MEASUREMENTS` | Its next step. The name can't have `;`, `#` or the word `through` in it. |
| `line NAME: mask HEX` | A line fit. The mask's lowest bit is the first step. Leading zeros and `0x` are optional. |
| `plane NAME: mask HEX` | A plane fit, which may skip steps. |
| `# TEXT` | A comment. |

In a converted file, each `mask HEX` becomes `steps RANGES`, and the specimen's other lines are
copied byte for byte. If two steps share a name, a range calls the second one `20 mT #2`.

A specimen is rejected whole if a line fit has gaps, if a mask is empty, isn't valid or goes beyond
the last step, or if one of its lines can't be understood. The report gives every reason.

## What's proved, and what's tested

Proved, for every mask and number of steps:
- Hex digits are read as exactly their value, and are refused only if they aren't a 128-bit number.
- An accepted fit's ranges, as positions in the step list, cover exactly the mask's set bits.
- A line fit is accepted exactly when its set bits are one consecutive run within the specimen's
  steps. A plane fit is accepted exactly when it has a set bit, and none beyond the last step.
- The steps found missing from a line fit are exactly those of the specimen's that lie in its gaps.

Proved, for every file: each specimen that was read is either converted or rejected, just once, and
a rejected one has a reason.

Only tested:
- Reading a file's lines into specimens, steps and fits, and writing step names, converted files and
  the report. Generated files are converted, read back into masks and compared with a model.
- The new folder appears whole or not at all, despite a kill, a power cut, a failing disk or a second
  run at the same time.
- Size: 21,000 specimens in 80 MB take about a second. It needs about five times as much memory as
  its largest file.

Checked at run time: it writes only to the new folder, which has to be outside the legacy one.
