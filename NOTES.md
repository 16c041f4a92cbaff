# Notes

## Open questions
- **Should a set keep its number when its first file is forgotten?** A file that joins a set comes last
  in its sample, and a sample's sets are numbered in the order of their first files in `list`. So if one
  sample has ~1.jpg and ~2.jpg, and ~1.tif is added and then ~1.jpg forgotten, the next correction gives
  ~2.tif and ~1.jpg. I took "named as that set would be" to leave that numbering as it is.

## Rules that must always hold
1. No picture is ever lost or overwritten: not when its new name is still held by another, not when
   two land on one depth, and not when the power fails halfway.
2. Corrections never pile up. A picture's depth comes from its original measurement and the latest
   pairs alone.
3. Samples keep their order from top to bottom, and a correction that would reverse it is refused.
4. A corrected depth is the nearest whole millimeter on the line between the pairs around it.
5. Every picture ends up in the folder of the layer that its corrected depth is in.
6. I'm told of every sample that changed layers, and of no other.
7. A correction that's refused, or only tried out, changes nothing.
8. `forget` never drops the record of a picture whose folder or file has become a link, even if it
   was moved or renamed first.
9. A doubtful name is never newly recorded unless I say so.
10. A correction never splits a set or joins two.
11. Each end of an interval gets exactly the depth that a single sample measured there would get,
    whatever corrections came before.
12. Every interval is filed in the layer of its corrected base, under a name that reads back as both
    corrected ends.
13. A file that joins a set has that set's measurement, and is named as that set would be, even once
    the set's other files are forgotten.
14. A picture added with `--corrected` gets the same depth and layer as the rest of its sample in
    every later correction.
15. `add --corrected` changes no measurement that's already recorded.
16. If a name has one measurement, and a file of that name is in a layer's folder, `forget` keeps
    that measurement.
17. A file that newly joins a set or a sample never keeps an old mark.

## Other rules
- A pair's old depth is the original measurement, so each table of pairs replaces the one before it.
- A sample above the first pair or below the last is shifted by as much as the nearest pair is.
- A new picture needs `add`, which confirms that its name holds the original measurement, or with
  `--corrected` a recorded sample's corrected depth. Until then, corrections are refused.
- A picture that was added at its measurement since the last correction is still at that depth for
  `--corrected`, as it is in `list`. So a sample may be found at two depths.
- A mark in the name of a file that's added at its measurement, and joins no set, is one of its own
  words, and stays.
- A picture is known by its name, never by its contents. So one that takes a deleted picture's name
  before `forget` is run, in any folder, gets that picture's measurement.
- `forget` keeps no copy of the records that it drops. It only prints their measurements.
- Half a millimeter rounds to the deeper side.
- Pairs that reverse the order are refused even if no sample lies between them. So is one old depth
  with two new ones. A pair that's simply repeated is fine, and one pair alone shifts the whole well.
- A correction is refused if it would put a picture above the surface or above the first layer. Only
  an interval's top may lie above the first layer.
- A layer's name may appear at several tops. Two layers at one top are refused, as are names that
  differ only in case, begin with a dot, contain a slash or a control character, or are lost+found or
  refile-register.json. Another spelling of that is refused if the disk takes it for the register.
- Depths in names are padded to four digits before the point, or more if the deepest needs them.
- A set's new stem comes from the original name of its first file in `list`. A file that joins a set
  takes that name over. One that joined under an older version may still show an old mark once it's
  the first, and so will the rest of its set.
- A layer gets a folder when it has a picture. An empty folder that isn't a listed layer is removed.
  If it can't be, `apply` says so, and still succeeds.
- Hidden files and lost+found are passed over in silence. But recovery stops at any file in
  .refile-holding that isn't in the register, even a hidden one, until it's taken out.
- A well with no pictures is refused, even by `forget`. If a link hides them, the link is named.
- A picture that's found in another folder isn't missing, even if it left a link behind.
- `list` gives the recorded places, so a move by hand shows after the next `add`, `apply` or `forget`.
- In a list, a name that a spreadsheet would take for a formula has a ' before it.
- A name with an interval or a second number of meters is still refiled at a single depth if an older
  version recorded it so. Only that number changes, and a file that joins it is treated alike.
- A new name that's written as an interval is never read as a single depth. If an end isn't a depth,
  as in "1200.0005 to 1210m.jpg", the file is left alone.
- A new file whose name is left alone joins no set or sample, even if it has a recorded file's stem.
- A file that joins a set or a sample is doubtful by its own name, and not by the measurement that it
  takes. But it's by that measurement that its name counts as taken or not.
- A picture that's saved again under its current name keeps its recorded measurement.
- Recorded pictures of one name that have gone are matched, in `list` order, with the unrecorded files
  of that name, in the byte order of their folders' names. Records left over are missing, and files
  left over are new. If the name has several measurements, none is matched.
- `add` is refused while a picture is missing, since the new one may be that one under another name.
- `add` is refused if a new picture has the very name of one with another measurement, recorded or
  new, since the two couldn't be told apart once moved. If an older version recorded such a pair,
  `apply` parts them.
- `add` asks about doubtful names last, once it has no other reason to refuse.
- A correction is refused before anything moves if a new name is too long or held by something that
  isn't a picture, or if a folder that it changes is read-only or on another disk.
- A correction that fails halfway and is undone may leave the empty folders of its new layers.
- If the list of changed layers couldn't be printed, the next `apply` or `recover` prints it. Until
  then, `add` and `forget` say that it's waiting. If another correction comes first, a sample has
  one row, from the layer last listed. If it goes back to that layer, its way back is listed.
- A file that's added meanwhile is counted in the row of its set, or else of its sample's first picture
  in the same folder, whether it's named at the corrected depth or the measured one.
- A second run on the same well waits for the first.
