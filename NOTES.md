# Notes

## Rules that must always hold
1. No picture is ever lost or overwritten: not when its new name is still held by another, not when
   two land on one depth, and not when the power fails halfway.
2. Corrections never pile up. A picture's depth comes from its original measurement and the latest
   pairs alone, and each end of an interval gets exactly the depth that a single sample measured
   there would get.
3. Samples keep their order from top to bottom, and a correction that would reverse it is refused.
4. A corrected depth is the nearest whole millimeter on the line between the pairs around it.
5. Every picture ends up in the folder of the layer that its corrected depth is in. An interval goes
   by its corrected base, under a name that reads back as both corrected ends.
6. I'm told of every sample that changed layers, and of no other.
7. A correction that's refused, or only tried out, changes nothing.
8. `forget` never drops the record of a picture whose folder or file has become a link, even if it
   was moved or renamed first. Nor does it drop a name's one measurement while a file of that name
   is in a layer's folder.
9. A doubtful name is never newly recorded unless I say so.
10. A correction never splits a set or joins two.
11. `add --corrected` changes no measurement that's already recorded.
12. A picture added with `--corrected` gets the same depth and layer as the rest of its sample in
    every later correction.
13. A file that newly joins a set or a sample never keeps an old mark. One that joins a set has that
    set's measurement and is named as that set is, even once the set's other files are forgotten. A
    sample's sets are numbered in the `list` order of their first files, even if two then trade
    numbers.

## Other rules

### Adding
- Corrections are refused while a picture is new, and both they and `add` while one is missing, since
  the new one may be that one under another name.
- `add`, `preview`, `apply` and `forget` refuse a well with no pictures, and name any link that hides
  them. `list` and `recover` accept one.
- Hidden files and lost+found are passed over in silence.
- A new name that's written as an interval is never read as a single depth. If an end isn't a depth,
  as in "1200.0005 to 1210m.jpg", the file is left alone.
- A file that's left alone joins no set or sample, even if it has a recorded file's stem.
- `add` is refused if a new picture has the very name of one with another measurement, recorded or
  new, since the two couldn't be told apart once moved. A file that joins a set or a sample counts
  here by the measurement that it takes.
- `add` asks about doubtful names last, once it has no other reason to refuse. A file is doubtful by
  its own name, and not by a measurement that it takes.
- A picture that was added at its measurement since the last correction is still at that depth for
  `--corrected`, as it is in `list`. So a sample may be found at two depths.

### Correcting
- Half a millimeter rounds to the deeper side.
- Pairs that reverse the order are refused even if no sample lies between them. So is one old depth
  with two new ones. A pair that's simply repeated is fine, and one pair alone shifts the whole well.
- A layer's name may appear at several tops. Two layers at one top are refused, as are names that
  differ only in case, begin with a dot, contain a slash or a control character, or are lost+found or
  refile-register.json. Another spelling of that is refused if the disk takes it for the register.
- A correction is refused before anything moves if it would put a picture above the surface or above
  the first layer, if a new name is too long or held by something that isn't a picture, or if a folder
  that it changes is read-only or on another disk.
- Depths in names are padded to four digits before the point, or more if the deepest needs them.
- A set's new stem comes from the original name of its first file in `list`, and a file that joins the
  set takes that name over. A mark in the original name is one of its words.
- A layer gets a folder when it has a picture. An empty folder that isn't a listed layer is removed.
  If it can't be, `apply` says so, and still succeeds.

### Moving and deleting by hand
- A picture is known by its name. So any file that's saved under that name before `forget` is run gets
  its measurement, in its own place or, if it has gone, in any folder.
- Recorded pictures of one name that have gone are matched, in `list` order, with the unrecorded files
  of that name, in the byte order of their folders' names, even if they left links behind. Records
  left over are missing, and files left over are new. If the name has several measurements, none is
  matched.
- `list` gives the recorded places, so a move by hand shows after the next `add`, `apply` or `forget`.
- `forget` prints the measurements that it drops, and keeps no copy of them.

### Lists and interruptions
- In a list, a name that a spreadsheet would take for a formula has a ' before it.
- If the list of changed layers couldn't be printed, the next `apply` or `recover` prints it. Until
  then, `add` and `forget` say that it's waiting. If another correction comes first, a sample has one
  row, from the layer last listed. If it goes back to that layer, its way back is listed. A file that's
  added meanwhile is counted in the row of its set, or else of its sample's first picture in the same
  folder.
- A correction that fails halfway and is undone may leave the empty folders of its new layers.
- Recovery stops at any file in .refile-holding that isn't in the register, even a hidden one, until
  it's taken out.
- A second run on the same well waits for the first.

### Registers from older versions
- If a name with an interval or a second number of meters was recorded at a single depth, only that
  number changes, and a file that joins it is treated alike.
- If two pictures of one name were recorded with different measurements, `apply` parts them.
- A file that joined a set may still show an old mark once it's the first, and so will the rest of its
  set.
