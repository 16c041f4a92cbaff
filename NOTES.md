# Notes

## Open questions
- **Should notes join a picture whose name would now be left alone?** An older version may have
  filed "1200 to 1195.000m.jpg" at a single depth. A new "1200 to 1195.000m.xmp" has its folder and
  stem, but also a top that's deeper than its base. For now it's left alone, as is one with a further
  number of meters, so it keeps its name when the picture is renamed.

## Rules that must always hold
1. No picture is ever lost or overwritten: not when its new name is still held by another, not when
   two land on one depth, and not when the power fails halfway.
2. Corrections never pile up. A picture's depth comes from its original measurement and the latest
   pairs alone.
3. Samples keep their order from top to bottom, and a correction that would reverse it is refused.
4. A corrected depth is the nearest whole millimeter on the line between the pairs around it.
5. Every picture ends up in the folder of the layer that its corrected depth is in.
6. I'm told of every sample that changed layers, and of no other.
7. A correction that's refused, or only tried out, changes nothing.
8. `forget` never drops the record of a picture whose folder or file has become a link.
9. A doubtful name is never newly recorded unless I say so.
10. A correction never splits a set or joins two.
11. Each end of an interval gets exactly the depth that a single sample measured there would get,
    whatever corrections came before.
12. Every interval is filed in the layer of its corrected base, under a name that reads back as both
    corrected ends.
13. A file that joins a set has that set's measurement.

## Other rules
- A pair's old depth is the original measurement, so each table of pairs replaces the one before it.
- A sample above the first pair or below the last is shifted by as much as the nearest pair is.
- A new picture needs `add`, which confirms that its name holds the original measurement. Until
  then, corrections are refused.
- A picture is known by its name, never by its contents. So one that takes a deleted picture's name
  before `forget` is run, in any folder, gets that picture's measurement.
- `forget` keeps no copy of the records that it drops. It only prints their measurements.
- Half a millimeter rounds to the deeper side.
- Pairs that reverse the order are refused even if no sample lies between them. So is one old depth
  with two new ones. A pair that's simply repeated is fine, and one pair alone shifts the whole well.
- A correction is refused if it would put a picture above the surface or above the first layer. Only
  an interval's top may lie above the first layer.
- A layer's name may appear at several tops. Two layers at one top are refused, as are names that
  differ only in case, begin with a dot, contain a slash or a control character, or are lost+found.
- Depths in names are padded to four digits before the point, or more if the deepest needs them.
- A set's new stem comes from the original name of its first file in `list`. So a file that joins a
  marked picture's set doesn't keep that mark as part of its name while the picture is there.
- A layer gets a folder when it has a picture. An empty folder that isn't a listed layer is removed.
  If it can't be, `apply` says so, and still succeeds.
- Hidden files and lost+found are passed over in silence. But recovery stops at any file in
  .refile-holding that isn't in the register, even a hidden one, until it's taken out.
- A well with no pictures is refused, even by `forget`. If a link hides them, the link is named.
- A picture that's found in another folder isn't missing, even if it left a link behind.
- `list` gives the recorded places, so a move by hand shows after the next `add`, `apply` or `forget`.
- In a list, a name that a spreadsheet would take for a formula has a ' before it.
- A name with an interval or a second number of meters is still refiled at a single depth if an older
  version recorded it so. Only that number changes, and a file that joins it is treated alike.
- A new name that's written as an interval is never read as a single depth. If an end isn't a depth,
  as in "1200.0005 to 1210m.jpg", the file is left alone.
- A file that joins a set is doubtful by its own name, and not by the measurement that it takes. But
  it's by that measurement that its name counts as taken or not.
- A picture that's saved again under its current name keeps its recorded measurement.
- A picture that was moved by hand counts as missing if another of its name has moved too, or has a
  different measurement.
- `add` is refused while a picture is missing, since the new one may be that one under another name.
- `add` is refused if a new picture has the very name of one with another measurement, recorded or
  new, since the two couldn't be told apart once moved. If an older version recorded such a pair,
  `apply` parts them.
- `add` asks about doubtful names last, once it has no other reason to refuse.
- A correction is refused before anything moves if a new name is too long or held by something that
  isn't a picture, or if a folder that it changes is read-only or on another disk.
- A correction that fails halfway and is undone may leave the empty folders of its new layers.
- If the list of changed layers couldn't be printed, the next `apply` or `recover` prints it. Until
  then, `add` and `forget` say that it's waiting. If another correction comes first, a sample has
  one row, from the layer last listed. If it goes back to that layer, its way back is listed.
- A second run on the same well waits for the first.
