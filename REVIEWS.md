# Reviews

## 2027-01-07, of 76851c0 (after `--subfolders`)

Two bugs, both with hidden names, and both rare. Neither needs `--subfolders`.

### Bugs

**1. A hidden link that stays inside LEGACY is ignored without a word, if its target is a full path
that reaches LEGACY through a linked folder.** That's what `ln -s "$PWD/…"` makes when the archive, or
a folder above it, is reached through a link.

    mkdir -p disk/in/.store; ln -s disk lab
    printf 'specimen A\nstep NRM\nline L: mask 1\n' > lab/in/a.txt
    printf 'specimen B\nstep NRM\nline L: mask 1\n' > lab/in/.store/b.txt
    ln -s "$PWD/lab/in/.store/b.txt" lab/in/.b.txt
    tmp/main "$PWD/lab/in" out

- Right: 2 specimens converted, with B in `converted/.b.txt`. NOTES.md says that a hidden link to a
  legacy file counts if it stays inside LEGACY, and this target begins with LEGACY just as it was typed.
  Rule 4 lets no specimen be lost.
- Seen: `1 specimen converted, 0 rejected`, exit code 0, and B is in neither the files nor the report.
  The same link named `b.txt` is followed and converted, and so is `.b.txt` if its target says `disk`.

**2. A legacy file named `.partial-tree-of-x` stops the whole run.**

    mkdir in; printf 'specimen A\nstep NRM\nline L: mask 1\n' | tee in/a > in/.partial-tree-of-x
    tmp/main in out

- Right: 2 specimens converted. Rule 4 holds "whatever its file is called", and a hidden file with a
  `specimen` line is treated as any other.
- Seen: exit code 2, `converted/.partial-tree-of-x: the path or the operation is invalid`, and nothing
  written. Nothing is lost, and a lab is unlikely to have such a name.

### For the owner to decide

README.md or NOTES.md allows each of these. I tried them, and they could hurt. The worst is first.

1. **Joining files can lose a specimen and give a wrong range, with exit code 0.** It happens if the
   first file ends in a comment or a step's measurements, with no line ending. `# end`, 0x1A and
   `specimen B` then make one comment, so B's steps and fits go to A. With A's steps NRM and 10 mT, B's
   NRM, 20 mT and 40 mT, and B's mask 6, the run says `1 specimen converted, 0 rejected`. B's fit becomes
   A's `10 mT through NRM #2`, and not `20 mT through 40 mT`. NOTES.md says that a mark inside a line is
   a byte like any other, but README's limits don't warn of this. Should such a line be reported?
2. **A cut can still give a wrong range, with exit code 0.** A file that ends in `mask 1` and 0x1A is
   converted, though the mask may have been `1f`. If a fit is above its steps, and the file is cut from
   `step 100 mT` to `step 10`, the range reads `NRM through 10`.
3. **A rejected first specimen's note can land on the next one.** If a file begins with `# A was struck
   by lightning` and `specimen A`, and A is rejected, that comment is directly above `specimen B` in the
   converted file, since it counts as the heading.
4. **When names clash, the file that loses its name can be the one directly in LEGACY.** With
   `site2/core1.txt` and `site2-core1.txt`, `converted/site2-core1.txt` holds the first, where a run
   without `--subfolders` puts the second. The exit code is 0, and the message counts a renamed file but
   doesn't point to the report. This is the open question in NOTES.md.
5. **`--subfolders` takes in earlier results that are kept in the archive,** as those of the old runs
   for each site may be. Their converted specimens and the old worksheet's are reported as rejected, and
   fill the new worksheet. A specimen with no fits is converted twice. So is any file that also has a
   link to it, and a README of one line, `specimen list for site 2`, is converted as a specimen.
6. **Legacy files in a hidden folder, or behind a hidden link that leaves LEGACY, are left out with exit
   code 0.** So is a hidden legacy file in UTF-16. Leaving and coming back, as in `../../in/x`, counts as
   leaving.

### What else I tried, and found right

- 56 odd names (not UTF-8, control bytes, backslashes, 255 bytes) as files and as folders, in five
  places each, and then their worksheets filled in. Only bug 2 came of it.
- 1,200 random trees with clashing names, marks, mixed line endings, cuts, repeated fits and up to 130
  steps. Each converted file matched that of a flat run, and no legacy file changed. Each worksheet,
  given back unedited or after some decisions, gave the same files and report.
- 14 spellings of LEGACY, links that dangle, loop or lead to folders, OUT inside LEGACY by way of a link,
  and decisions from standard input. `--decisions <(…)` is refused with "access is denied".
- Kills at three moments, three runs into one OUT, and a subfolder moved during a run. OUT was whole or
  absent each time.
- 40,000 files with 20,000 clashes, 200,000 decisions or mistakes, 50,000 fits over 50,000 steps, 900
  levels of folders and a 300 MB binary file. None took 2 seconds.
- Not tried: unreadable folders, since my runs could read everything, and a disk that ignores case.

### What's called proved

README.md said that a name longer than 255 bytes is proved to be cut to fit. It's only tested: with the
limit in `is_too_long` raised tenfold, all five claims of `FlatNames.give` still prove. No claim says
which hidden links count as ordinary files either, which is where bug 1 lies.

## 2027-01-07, of 900b3bc (the same code, where the review above didn't look)

Three more bugs, all rare, and no wrong range from a sound file. The two bugs above are still open.

### Bugs

**1. A hidden link that stays inside LEGACY is ignored without a word, if it can't be followed.** Run
this as an ordinary user, or as root under `setpriv --bounding-set=-dac_override,-dac_read_search`.

    mkdir -p in/.store; printf 'specimen A\nstep NRM\nline L: mask 1\n' > in/a
    printf 'specimen B\nstep NRM\nline L: mask 1\n' > in/.store/b
    ln -s .store/b in/.b; chmod 0 in/.store
    tmp/main in out

- Right: exit code 2, and nothing written. NOTES.md treats such a link as a hidden file, which stops the
  run if it can't be read, and rule 4 lets no specimen be lost. The run does stop if the link is named
  `b`, or if it's the file and not its folder that's unreadable.
- Seen: `1 specimen converted, 0 rejected`, exit code 0, and B is in neither the files nor the report.
  A disk error does the same, with everything readable. I saw that with `in/.b` alone, under
  `strace -e inject=readlinkat:error=EIO:when=5`.

**2. A renamed file loses the start of its name though the name fits, if it isn't UTF-8.** It takes
about 60 such bytes, as in a Russian path in Windows-1251.

    s=$(printf '\340%.0s' $(seq 70)); mkdir -p in/north
    printf 'specimen A\nstep NRM\nline L: mask 1\n' | tee "in/north/$s" > "in/north-$s"
    tmp/main in out --subfolders

- Right: the second file is `1~north-` and the 70 bytes, 78 in all. README.md and NOTES.md cut a name
  only to fit in 255 bytes.
- Seen: `1~` and the last 63 bytes, so the site's name is gone. No specimen is lost, and the report gives
  the new name.

**3. Some hidden links that leave LEGACY print advice that's meant for a programmer.**

    mkdir in; printf 'specimen A\nstep NRM\nline L: mask 1\n' > in/a
    ln -s ./../elsewhere in/.b
    tmp/main in out

- Right: nothing on standard error, as for the target `../elsewhere`. NOTES.md says that it's "ignored
  without a word".
- Seen: `A link that points outside its folder was denied, … list the folder in package.stet …`, which
  names no link. The files and exit code 0 are right. A hidden link to another that leaves does it too.

### For the owner to decide

The notes allow each of these, or don't say. I tried them, and they could hurt. The worst is first.

1. **Deciding a fit can merge two specimens, with exit code 0.** This is a second way into gap 1 above.
   Join a file that ends in `line L: mask 3`, with or without 0x1A but with no line ending, to one that
   begins `specimen B`. The report quotes that line as a bad mask, and the worksheet offers it. Once it's
   dropped or replaced, the run says `1 specimen converted, 0 rejected`. B survives only in the comment,
   and its `20 mT through 40 mT` has become A's `10 mT through NRM #2`.
2. **A decisions file that's cut short can give a wrong range, with exit code 0.** If `line L: steps NRM
   through 40 mT` is cut after `NRM`, the fit is converted as that one step. A legacy file that ends in a
   short mask is rejected for this very risk.
3. **A decision outlives the mask that it was made for.** I decided a fit with mask 5, and then replaced
   the legacy file with one that had more steps and mask 14. The old decision was applied, with exit code 0.
4. **A comment for the specimens below it goes with a rejected one above it.** `# All below are
   tilt-corrected`, between blank lines, is then in neither the converted file nor the report.
5. **If `--decisions` is given twice, the first file is ignored without a word,** even if it's missing.
   Its fits are reported again, and are `undecided` in the new worksheet.
6. **If the disk fails at the very last sync, the exit code is 2 though OUT is whole.** The message doesn't
   say so, and a second run into that OUT is refused.

### What else I tried, and found right

- 2,000 random files with decisions, against a model of my own, with 1 to 129 steps and names such as
  `drop`, `file x` and `#1`. The converted files and the worksheets' "Its mask chose" matched. Each
  worksheet was then damaged at random and given back. None caused a crash, and no refusal left anything.
- Rule 11, against a build of ee4c3c9, on those damaged worksheets and on 2,000 folders of links, pipes
  and hidden names. The files, messages and exit codes were the same.
- Unreadable subfolders, files and decisions, a read-only LEGACY, and four kinds of error injected at each
  of about 300 file system calls. Only bug 1 and gap 6 came of it.
- A file replaced or rewritten during 600 runs, which never mixed its two versions. Also the options in
  any order, 20 spellings of OUT, LEGACY named `.partial-tree-of-out`, closed standard streams, umasks,
  and low limits on open files and file size.
- 100,000 specimens rejected and then decided, 300,000 with one name, a million-row table whose header
  begins `specimen`, 20,000 hidden links, 100,000 empty folders and a 5 GB file. None took 4 seconds.
  Memory also grows with the report and the decisions, which README.md doesn't say: 200 files of 175 KB,
  all rejected, took 129 MB.
- Not tried: a disk that ignores case.
