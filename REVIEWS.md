# Reviews
The three bugs below have since been fixed, as have the first review's cases 3 and 5 for the owner.

## 2027-01-08, of fe1c1a3
One bug was found. No picture was ever lost or overwritten.

Each case begins with README.md's example: Chalk/1210m.jpg has been added, and the pairs 1200,1202
and 1220,1226 have made it Marl/1214.000m.jpg. The well has other pictures too.

### Bug: `forget` drops a picture whose folder was renamed, if a copy of it came or went
    mkdir well/Best
    cp well/Marl/1214.000m.jpg well/Best
    refile add well --corrected      # the copy is recorded at 1210 m too
    rm -r well/Best
    mv well/Marl well/Marlstone
    refile forget well

- **The right answer** is to forget one picture, and keep Marlstone/1214.000m.jpg at 1210 m. README.md
  allows renaming a folder, and says that `forget` drops pictures that were deleted. NOTES.md says that
  a picture that's found in another folder isn't missing, unless "another of its name has moved too,
  or has a different measurement". Neither is so here, and every record of that name says 1210 m.
- **The program** calls both missing, prints "forgot 2 pictures" and exits with 0. Run in its place,
  `apply` is refused and advises `forget`. The picture then counts as new. After a plain `add`, the
  same pairs put it at 1218.800 m, where 1214.000 m is right.
- **A new copy does it too.** Rename Marl, and copy the picture to Best before running anything.
  `add --corrected` calls the picture missing and advises `forget`, which drops its only record.
  `add --corrected` then finds no sample for either file.

### For the owner to decide
These were all tried. The program does as its documents say, but each could hurt a user.
1. **Once a record is gone, a plain `add` piles up corrections with no warning.** Delete the register,
   or move Marl to Done/Marl, `forget`, and move it back. After `add`, the same pairs give 1218.800 m.
   In the second case `forget` even prints "left alone: Done/Marl". Should `add` ask about names in the
   program's own spelling, and `forget` look for a missing name in deeper folders?
2. **A crop that's added without `--corrected` is recorded at 1214 m,** with no warning, as the ticket
   asks. Running it again with the option does nothing, and later crops of that picture are refused
   with "several samples". Should a plain `add` warn of a name at another sample's corrected depth?
3. **`--corrected` can put a marked crop with the wrong sample.** Let 1210 m and 1211 m both land on
   1215 m. Keep 1215.000m~2_crop.jpg in place of 1215.000m~2.jpg, and run `forget`, as advised.
   `add --corrected` records the crop at 1210 m, and says so, though ~2 was the sample from 1211 m.
   This bears on the open question in NOTES.md.
4. **`--corrected` takes in a really new sample** that's waiting beside the crops, if its measurement is
   another's corrected depth. A new 1202m_new.jpg is recorded at 1200 m. Standard error says so, but
   there's no way to try `add` out first.
5. **Likely spellings of an interval pass for a single depth, with no warning.** 1200_to_1210m.jpg
   becomes 1200_to_1214.000m.jpg, with its top uncorrected. So do "1200 To 1210m.jpg" and
   "1200 – 1210m.jpg", with an en dash. "1210, 5m.jpg" is recorded at 5 m. Should these be doubtful?
6. **Hidden companions stay behind in silence.** The ._1202.000m.jpg in which a Mac keeps a picture's
   tags ends up beside whichever picture takes that name.
7. **A new picture that has a deleted one's name gets its measurement,** even in another folder, and
   `add` only says "0 pictures". You've settled this rule, but should a move that's followed be named?

Two small things: `list` and `recover` succeed on a folder with no pictures, though NOTES.md says that
such a well is refused. And lists print stand-ins for the bytes of a name that isn't UTF-8, so that
path doesn't open the file. The file itself keeps its bytes.

### Tried, with no fault
- 900 random wells against a separate model, with about 5,000 corrections among late pictures, crops,
  notes, intervals, ties, deletions and moves by hand. Depths, layers, sets, words and lists all agreed.
- 200 corrections that were killed or signaled at a random moment, some with the recovery killed too.
  Twelve commands at once on one well. Full and closed outputs, and `list` piped into `apply`.
- A register that's cut short at any length, a link, or from before intervals. A holding folder that's
  a link, a linked well, hard links, and a well inside a well.
- Names with newlines, quotes and bytes that aren't UTF-8, and about 30 odd tables.
- 100,000 pictures on one depth (9 s), 200,000 pairs, 1,100 layers, and 250,000 files (25 s, 384 MB).

Not tried: power cuts, read-only folders, NFS and disks that ignore case.

## 2027-01-08, a second review, of 3c96c76
The code is as it was for the review above, so this one looked elsewhere. Two more bugs were found.
No picture was ever lost or overwritten.

### Bug: `forget` drops the pictures of a folder that was renamed and then became a link
Begin with README.md's example, after its `apply`. The folder is renamed, and later moved to a bigger
disk, with no `add`, `apply` or `forget` in between.

    mv well/Marl well/Marlstone
    mv well/Marlstone big
    ln -s ../big well/Marlstone
    refile forget well

- **The right answer** is a refusal, as there is without the first line. Rule 8 in NOTES.md says that
  `forget` never drops the record of a picture whose folder or file has become a link. README.md allows
  renaming a folder, and only warns of a picture that's taken out "with no link left behind".
- **The program** prints "left alone: Marlstone", calls both its pictures missing, prints "forgot 2
  pictures" and exits with 0. Run in its place, `add` and `apply` are refused and advise `forget`. Put
  the real folder back and run `add`, and the same pairs give 1218.800 m and 1232.500 m, where
  1214.000 m and 1226.500 m are right.
- **One file does it too.** Move Marl/1214.000m.jpg to Chalk, and then replace it with a link there.
  `forget` prints "left alone: Chalk/1214.000m.jpg", and drops its record.

### Small bug: after a list that couldn't be printed, the old layer can be wrong
Begin with README.md's example, before its `apply`, so 1210 m is in Chalk.

    printf 'layer,top\nChalk,1100\nMarl,1220\n' > back.csv
    printf 'layer,top\nChalk,1100\nSand,1213\nMarl,1220\n' > sand.csv
    refile apply well pairs.csv layers.csv > /dev/full   # to Marl
    refile apply well pairs.csv back.csv > /dev/full     # back to Chalk
    refile apply well pairs.csv sand.csv

- **The right answer** is `1210.000,1214.000,Chalk,Sand,1`. NOTES.md says that "a sample has one row,
  from the layer last listed". The picture is in Chalk, and no list has ever put it anywhere else.
- **The program** prints `1210.000,1214.000,Marl,Sand,1`. The files themselves are right.
- **A late note breaks the same rule.** In place of the second `apply`, make Marl/1214.000m.xmp and
  `add` it. The sample then gets two rows, one from Chalk and one from Marl, though it's a single set.

### For the owner to decide
These were all tried. The program does as its documents say, but each could hurt a user.
1. **A picture that's dragged away from its notes is parted from them for good.** Move
   Marl/1214.000m.jpg to Chalk, and leave 1214.000m.xmp. `apply` brings it back, but with no warning
   names them 1214.000m~1.jpg and 1214.000m~2.xmp, and a further `apply` leaves them so. Should a move
   by hand that splits a set be pointed out?
2. **A scan's data folder ends up beside another scan.** Some slide scanners save 1210.000m.mrxs with a
   folder 1210.000m. The file becomes 1214.000m.mrxs, beside the folder 1214.000m that holds another
   sample's data. The folders are named as left alone, as on every run, and `apply` succeeds. Should a
   folder with a picture's stem stop the correction?
3. **A layer's name that only looks the same counts as another layer.** If layers.csv has a no-break
   space after Marl, as text from a PDF may, the well gets a folder of that name, and Marl's samples are
   listed as going from Marl to Marl. The same goes for a folder Åsgard whose Å is two characters, as
   from a Mac. Should a layer be matched to a folder that it looks like?
4. **A register from an earlier backup gives a picture another's measurement.** Copy the register, apply
   the pair 1200,1214, and put the copy back. Other pictures are called missing, but after `forget`,
   `list` says that Marl/1214.000m.jpg was measured at 1210 m. It's now the one from 1200 m. README.md
   warns of a lost register, but not of an old one.
5. **Pairs in the wrong unit pass with no warning.** With 1.200,1.202 and 1.220,1.226, written with a dot
   for the thousands, the whole well shifts by 6 mm. The right pairs mend it. Should `apply` say so when
   no sample lies within the pairs?

Small things:
- If the disk fails just as the corrected register is flushed, `apply` prints only that error and exits
  with 3, though every picture has been refiled. The list waits for `recover`, which isn't mentioned.
- One folder that can't be read, such as System Volume Information, stops `apply` with exit code 3.
- `preview` succeeds in a well whose own folder is read-only, where `apply` fails.
- An `m` before a letter outside ASCII counts as meters. So Prøve_1205måling.jpg is recorded at 1205 m,
  and 1210m_2måling.jpg is left alone.

### Tried, with no fault
- 2,144 runs of the built program with one system call made to fail, or a kill there. They covered each
  of 18 kinds of file call, at every point of an `apply`, and of an `add` and a `forget` with nothing to
  change. The errors were an I/O error, a full disk and a stale handle. The moves were also run as on
  NFS, and as on a disk with no hard links, by refusing the calls that those lack. After `recover`, the
  well was always wholly on one scale, and the list was never lost.
- Folders that really were read-only, unreadable or unsearchable, and a read-only register. Nothing moved,
  and `forget` dropped nothing.
- After a kill: a layer that became a link or was renamed, and a new file in a held picture's place.
- Wells named `.`, `..` and `~`, or with a newline or bytes that aren't UTF-8. Tables from pipes, with
  stray quotes, repeated headings or short rows. Names that hold the stand-ins for bad bytes.
- A renamed folder of 79,000 pictures (1 s), 158,000 crops and notes added at once (3 s) and then
  forgotten (2 s), and one name in 5,000 folders (7 s).

Not tried: real power cuts, a real NFS server, and disks that ignore case.
