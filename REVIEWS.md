# Reviews

## 2027-01-08, of fe1c1a3
One bug was found. No picture was ever lost or overwritten.

Each case begins with README.md's example: Chalk/1210m.jpg has been added, and the pairs 1200,1202
and 1220,1226 have made it Marl/1214.000m.jpg. The well has other pictures too.

### Bug: `forget` drops a picture whose folder was renamed, if a copy of it came or went
    mkdir well/Best
    cp well/Marl/1214.000m.jpg well/Best
    refile add well --corrected      # the copy is recorded at 1210 m too
    rm -r well/Best
    mv well/Marl well/Marlstone
    refile forget well

- **The right answer** is to forget one picture, and keep Marlstone/1214.000m.jpg at 1210 m. README.md
  allows renaming a folder, and says that `forget` drops pictures that were deleted. NOTES.md says that
  a picture that's found in another folder isn't missing, unless "another of its name has moved too,
  or has a different measurement". Neither is so here, and every record of that name says 1210 m.
- **The program** calls both missing, prints "forgot 2 pictures" and exits with 0. Run in its place,
  `apply` is refused and advises `forget`. The picture then counts as new. After a plain `add`, the
  same pairs put it at 1218.800 m, where 1214.000 m is right.
- **A new copy does it too.** Rename Marl, and copy the picture to Best before running anything.
  `add --corrected` calls the picture missing and advises `forget`, which drops its only record.
  `add --corrected` then finds no sample for either file.

### For the owner to decide
These were all tried. The program does as its documents say, but each could hurt a user.
1. **Once a record is gone, a plain `add` piles up corrections with no warning.** Delete the register,
   or move Marl to Done/Marl, `forget`, and move it back. After `add`, the same pairs give 1218.800 m.
   In the second case `forget` even prints "left alone: Done/Marl". Should `add` ask about names in the
   program's own spelling, and `forget` look for a missing name in deeper folders?
2. **A crop that's added without `--corrected` is recorded at 1214 m,** with no warning, as the ticket
   asks. Running it again with the option does nothing, and later crops of that picture are refused
   with "several samples". Should a plain `add` warn of a name at another sample's corrected depth?
3. **`--corrected` can put a marked crop with the wrong sample.** Let 1210 m and 1211 m both land on
   1215 m. Keep 1215.000m~2_crop.jpg in place of 1215.000m~2.jpg, and run `forget`, as advised.
   `add --corrected` records the crop at 1210 m, and says so, though ~2 was the sample from 1211 m.
   This bears on the open question in NOTES.md.
4. **`--corrected` takes in a really new sample** that's waiting beside the crops, if its measurement is
   another's corrected depth. A new 1202m_new.jpg is recorded at 1200 m. Standard error says so, but
   there's no way to try `add` out first.
5. **Likely spellings of an interval pass for a single depth, with no warning.** 1200_to_1210m.jpg
   becomes 1200_to_1214.000m.jpg, with its top uncorrected. So do "1200 To 1210m.jpg" and
   "1200 – 1210m.jpg", with an en dash. "1210, 5m.jpg" is recorded at 5 m. Should these be doubtful?
6. **Hidden companions stay behind in silence.** The ._1202.000m.jpg in which a Mac keeps a picture's
   tags ends up beside whichever picture takes that name.
7. **A new picture that has a deleted one's name gets its measurement,** even in another folder, and
   `add` only says "0 pictures". You've settled this rule, but should a move that's followed be named?

Two small things: `list` and `recover` succeed on a folder with no pictures, though NOTES.md says that
such a well is refused. And lists print stand-ins for the bytes of a name that isn't UTF-8, so that
path doesn't open the file. The file itself keeps its bytes.

### Tried, with no fault
- 900 random wells against a separate model, with about 5,000 corrections among late pictures, crops,
  notes, intervals, ties, deletions and moves by hand. Depths, layers, sets, words and lists all agreed.
- 200 corrections that were killed or signaled at a random moment, some with the recovery killed too.
  Twelve commands at once on one well. Full and closed outputs, and `list` piped into `apply`.
- A register that's cut short at any length, a link, or from before intervals. A holding folder that's
  a link, a linked well, hard links, and a well inside a well.
- Names with newlines, quotes and bytes that aren't UTF-8, and about 30 odd tables.
- 100,000 pictures on one depth (9 s), 200,000 pairs, 1,100 layers, and 250,000 files (25 s, 384 MB).

Not tried: power cuts, read-only folders, NFS and disks that ignore case.
