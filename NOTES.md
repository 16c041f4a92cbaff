# Notes

## Rules that must always hold
1. No picture is ever lost or overwritten: not when its new name is still held by another, not when
   two land on one depth, and not when the power fails halfway.
2. Corrections never pile up. A picture's depth comes from its original measurement and the latest
   pairs alone, and each end of an interval gets exactly the depth that a single sample measured
   there would get.
3. Samples keep their order from top to bottom, and a correction that would reverse it is refused.
4. A corrected depth is the nearest whole millimeter on the line between the pairs around it.
5. Every picture ends up in the folder of the layer that its corrected depth is in. An interval goes
   by its corrected base, under a name that reads back as both corrected ends.
6. I'm told of every sample that changed layers, and of no other.
7. A correction that's refused, or only tried out, changes nothing.
8. `forget` never drops the record of a picture whose folder or file has become a link, even if it
   was moved or renamed first. Nor does it drop a name's one measurement while a file of that name
   is in a layer's folder.
9. A doubtful name is never newly recorded unless I say so.
10. A correction never splits a set or joins two.
11. `add --corrected` changes no measurement that's already recorded.
12. A picture added with `--corrected` gets the same depth and layer as the rest of its sample in
    every later correction.
13. A file that newly joins a set or a sample never keeps an old mark. One that joins a set has that
    set's measurement and is named as that set is, even once the set's other files are forgotten. A
    sample's sets are numbered in the `list` order of their first files, even if two then trade
    numbers.

## Other rules

### Adding
- Corrections are refused while a picture is new, and both they and `add` while one is missing,
  since the new one may be that one under another name.
- `add`, `preview`, `apply` and `forget` refuse a well with no pictures, and name any link that
  hides them. `list` and `recover` accept one.
- Hidden files and lost+found are passed over in silence.
- An interval is written 1200-1210m, 1200m-1210m, "1200 to 1210m" or "1200m to 1210m", and a new
  name that has one is never read as a single depth. The file is left alone if its top is deeper
  than its base, or an end isn't a depth, as in "1200.0005 to 1210m.jpg". So is any new file with a
  further number of meters, such as 1230m_1240m.jpg.
- A new file joins the first recorded one in `list` that has exactly its folder and stem, unless
  it's left alone. Standard error names each file that joins a set or a sample, with its
  measurement.
- `add` is refused if a new picture has the very name of one with another measurement, recorded or
  new, since the two couldn't be told apart once moved. A file that joins a set or a sample counts
  here by the measurement that it takes.
- `add` asks about doubtful names last, once it has no other reason to refuse. A file is doubtful by
  its own name, and not by a measurement that it takes.
- With `--corrected`, a file that joins no set finds its sample from any layer's folder, keeps its
  own words, and comes last in that sample. 1214m is 1214.000m, but an interval needs an interval
  with both its ends, and a single depth a single one. A picture that was added since the last
  correction counts at the depth that `list` gives it, so a sample may be found at two depths. A
  mark is a `~` and a digit straight after the depth's `m`. The refusal names each file whose sample
  can't be told.

### Correcting
- Half a millimeter rounds to the deeper side.
- Pairs that reverse the order are refused even if no sample lies between them. So is one old depth
  with two new ones. A pair that's simply repeated is fine, and one pair alone shifts the whole
  well.
- A layer's name may appear at several tops. Two layers at one top are refused, as are names that
  differ only in case, begin with a dot, contain a slash or a control character, or are lost+found
  or refile-register.json. Another spelling of that is refused if the disk takes it for the
  register.
- A correction is refused before anything moves if it would put a picture above the surface or above
  the first layer, if a new name is too long or held by something that isn't a picture, or if a
  folder that it changes is read-only or on another disk. Only an interval's top may lie above the
  first layer.
- Depths in names are padded to four digits before the point, or more if the deepest needs them.
  Every spelling of an interval becomes 1202.000-1214.000m, even if its ends become equal.
- Sets go by where the files are when a correction begins. Those whose new stems would clash, even
  by case alone, get different marks, whatever their extensions. Intervals are marked among
  themselves, when both ends agree.
- A set's new stem comes from the original name of its first file in `list`, and a file that joins
  the set takes that name over. A mark in the original name is one of its words.
- A layer gets a folder when it has a picture. An empty folder that isn't a listed layer is removed.
  If it can't be, `apply` says so, and still succeeds.

### Moving and deleting by hand
- Recorded pictures of one name that have gone are matched, in `list` order, with the unrecorded
  files of that name, in the byte order of their folders' names. That goes even if they left links
  behind, or the files are really new. Records left over are missing, and files left over are new.
  If the name has several measurements, none is matched.
- A link might hide a missing picture if it lies directly in the well, or has that picture's name in
  any layer's folder. A broken link counts, but a hidden one doesn't.
- `list` gives the recorded places, so a move by hand shows after the next `add`, `apply` or
  `forget`.
- `forget` prints the measurements that it drops, and keeps no copy of them.

### Lists and interruptions
- Every list runs by measured base and then by top, with a single depth after the intervals that end
  there. A name that a spreadsheet would take for a formula has a ' before it.
- A sample has a row of changed layers for each folder that its pictures leave.
- `--boundaries` prints `measured,depth,layer,top`, and can't be given with `--renames`.
- If the list of changed layers couldn't be printed, the next `apply` or `recover` prints it. Until
  then, `add` and `forget` say that it's waiting. If another correction comes first, a sample has
  one row, from the layer last listed. If it goes back to that layer, its way back is listed. A file
  that's added meanwhile is counted in the row of its set, or else of its sample's first picture in
  the same folder.
- A correction that fails halfway and is undone may leave the empty folders of its new layers.
- Recovery stops at any file in .refile-holding that isn't in the register, even a hidden one, until
  it's taken out.
- A second run on the same well waits for the first.

### Registers from older versions
- An older version's register still opens. Once this version has saved it, one from before intervals
  can't read it.
- A picture that was recorded at a single depth stays so, even if its name has an interval or a
  second number of meters. Only that depth changes, and a file that joins it is treated alike.
- If two pictures of one name were recorded with different measurements, `apply` parts them.
- A file that joined a set under an older version may still show an old mark once it's the first,
  and so will the rest of its set.
