# refile

Renames and regroups microscope pictures when a well's depth scale is revised. It always works from
the original measurement, so corrections never pile up. It runs on Linux.

`stet build` writes the program to tmp/main. Put that on your PATH as `refile`.

## An example

A well is a folder, and every folder directly inside it is a rock layer.

    mkdir -p well/Chalk well/Marl
    touch well/Chalk/1200m.jpg well/Chalk/1210m.jpg well/Marl/1220.5m_x40.jpg
    refile add well

`add` records the depth in each name as that picture's original measurement. Now give it the pairs
of old and new depths, and each layer's top on the new scale:

    printf 'old,new\n1200,1202\n1220,1226\n' > pairs.csv
    printf 'layer,top\nChalk,1100\nMarl,1213\n' > layers.csv
    refile apply well pairs.csv layers.csv

It lists the samples that changed layers:

    measured,depth,old layer,new layer,pictures
    1210.000,1214.000,Chalk,Marl,1

The pictures are now Chalk/1202.000m.jpg, Marl/1214.000m.jpg and Marl/1226.500m_x40.jpg.

| Command | What it does |
|-|-|
| `add WELL` | Records new pictures. Their names have to give original measurements, unless they join a set. With `--corrected`, they give the corrected depths of recorded samples instead. With `--as-read`, it records doubtful names too. |
| `preview WELL PAIRS LAYERS` | Shows what `apply` would list, or with `--renames` every rename, or with `--boundaries` the boundaries that cuttings would cross. |
| `apply WELL PAIRS LAYERS` | Refiles the pictures, and lists the samples that changed layers. |
| `list WELL` | Lists each recorded picture with its measured and its corrected depth. |
| `forget WELL` | Drops the records of pictures that you've deleted. |
| `recover WELL` | Finishes or undoes an interrupted correction, as `add`, `apply` and `forget` do first. Lists any changes of layer that haven't been listed yet. |

The exit code is 1 for a refusal, 2 for a wrong command line, and 3 for a file that can't be read or
written.

## How it works

- **Tables** are UTF-8 CSV, with rows in any order, and depths in meters with up to three decimals.
  `old` is always the original measurement. A sample beyond the pairs shifts with the nearest pair.
  A sample on a boundary belongs to the layer below it.
- **A picture** is any file in a layer's folder with one depth in its name, at the start or after an
  underscore or a space, as in A7_1234.5m_x40.tif. The rest of the name is kept. Other files, such as
  1230m_1240m.jpg, are left alone and named on standard error, as are links and deeper folders.
- **Cuttings** have an interval in place of the depth: 1200-1210m, 1200m-1210m, "1200 to 1210m" or
  "1200m to 1210m". A new file is left alone if its top is deeper than its base, or it has a further
  number of meters. Each end is corrected from its own measurement, and every spelling becomes
  1202.000-1214.000m, even if the ends become equal. The sample is filed by its base. Its top may lie
  above the first layer, but not above the surface. A picture that an older version recorded at a
  single depth stays so, whatever its name.
- **A sample** is the files with one measured depth, or with one measured top and base. Every list
  runs by measured base and then by top, with a single depth after the intervals that end there.
- **`--boundaries`** prints `measured,depth,layer,top`. An interval has a row for each layer's top
  that's deeper than its corrected top and no deeper than its corrected base, shallowest first. It
  can't be given with `--renames`.
- **A doubtful name** has a number just before its depth, which may be part of it. That's when only
  spaces, underscores, hyphens, commas, en dashes, em dashes and `to` in any case lie between the depth
  and an earlier run of digits, and that run begins the name or follows a space, underscore, hyphen,
  dot or comma. So 1210_5m.jpg, 1200_to_1210m.jpg and "Åsgard 2 1210m.jpg" are doubtful, and
  A7_1210m.jpg isn't. An interval is doubtful if such a number comes before its top, or if it's longer
  than 30 m, as "slide 3-1210m.jpg" is. If any new name is doubtful, `add` records nothing, and shows
  how it read each. Rename those that are misread, and run `add WELL --as-read` for the rest. Other
  words between the numbers still pass with no warning, so "1200 bis 1210m.jpg" is recorded at 1210 m.
  Other spellings can be misread too: A1210_5m.jpg is recorded at 5 m, and IMG_1195-1210m.jpg passes
  for an interval.
- **Samples that land on one depth** are marked from the top: 1202.000m~1.jpg, 1202.000m~2.jpg.
  Intervals are marked among themselves, when both ends agree: 1202.000-1214.000m~1.jpg.
- **A picture and its notes stay together.** A name's stem is all of it before the first dot after
  the `m` of its depth or its base. Files that share a measurement, a folder and exactly one stem
  when a correction begins are a set, such as 1210m.jpg, 1210m.xmp and 1210m.jpg.xmp, and get one
  mark. Sets whose new stems would clash, even by case alone, get different marks, whatever their
  extensions. Within a sample, they're numbered in the order that `list` gives their first files.
- **Later notes join their picture's set.** If a new file has exactly the folder and stem of a
  recorded one, `add` gives it that one's measurement and corrected depth, and says so on standard
  error. So 1214.000m.xmp, beside a 1214.000m.jpg that was measured at 1210 m, is recorded at 1210 m.
  If several match, the first in `list` counts. The file is named as its set is from then on, even
  once the others are forgotten, so it keeps no old mark. A new sample with that very stem would join
  too, so it needs a 0 before its depth: 01214.000m.tif.
- **Pictures that are named at the corrected depth,** such as a crop of 1214.000m.jpg that's saved
  as 1214.000m_crop.jpg, need `add WELL --corrected`. Each new file that joins no set then joins the
  sample that has its depth in the `depth` column of `list`, whichever layer's folder it's in. It
  takes that sample's measurement, which standard error gives, and keeps its own words. 1214m is
  1214.000m, but an interval needs an interval with both its ends, and a single depth a single one.
  If any file has no sample at its depth, or several, `add` names it and records nothing. So it does if a
  file that joins no set has `~` and a digit straight after its depth's `m`, since a mark never chooses
  a sample. Name that file by its measurement, without the mark. `--corrected` goes for all the new
  files, so add those that are named by their measurements at another time.
- **The measurements** are kept in the well's refile-register.json, so keep that with the pictures.
  You can move a picture to another folder, or rename a folder, but don't rename a picture by hand.
  If several of one name have gone, they're matched with its unrecorded files while there are any.
  A picture is known by its name, never by its contents, so run `forget` before you reuse a deleted
  picture's name. An older version's register still opens, but once this version has saved it, one
  from before intervals can't read it.
- **Links** in a well are never followed. While a picture is missing, `add`, `preview`, `apply` and
  `forget` are refused if a symbolic link that isn't hidden, even a broken one, lies directly in the
  well, or has that picture's name in any layer's folder. Put the real folder or file back, or take out
  a link that's unrelated. But a picture that's taken out of the well with no link left behind looks
  deleted, and `forget` drops its measurement.
- **Pictures are renamed, never copied,** by way of the well's .refile-holding folder. Ctrl-C is
  ignored while they're in there. After a kill or a power cut, run `apply` again. `recover` also
  puts them back in their layers, but on the old scale if the correction hadn't yet taken effect.

## What's proved, and what isn't

The rules below are proved for every input, except in a run that panics or runs out of memory. They
share three gaps:
- **Reading and printing are only tested.** That covers the tables, the depth in a new file's name,
  where a stem ends, the register's file, searching the folders, and the text of lists and messages.
- **Carrying out a correction is only tested.** Its plan is proved. That the files, the saved register
  and the printed list then match that plan, even after a crash, is tested.
- **The proofs trust the register.** If it's lost, or a picture is forgotten and then comes back, a
  plain `add` takes the corrected depth for a measurement, and corrections do pile up.

The rules:
- **Pairs** are accepted just when there's at least one and they keep the order. Each is met exactly.
  A depth between two is the nearest millimeter on their line, and one beyond them shifts with the
  nearest pair.
- **Layers** are accepted just when there's at least one, their tops differ, no name has two spellings,
  and none is lost+found or refile-register.json. The other rules for a layer's name are only tested.
- **Depths.** Each picture gets the corrected depth of its measurement, whatever corrections came
  before, and the layer at that depth. A deeper measurement never gets a shallower depth. Each end of
  an interval is corrected as a single depth would be, and its base gives the layer. All the pictures
  of a sample get the same depth and layer. This can be worked out just when every depth or base lands
  in a layer, and no top is above the surface.
- **Names.** No two pictures get the same name. A new stem reads back as its corrected depth, or as both
  ends of its interval, and neither it nor its folder is hidden. A file keeps its extension. That it
  keeps its other words, that stems differ by more than case, and how names and marks sort, is only
  tested.
- **Sets.** A correction never splits a set or joins two. A newly recorded file that has the folder and
  stem of a recorded one gets its measurement, its corrected depth and the words that its new stems
  are made from, or the first one's if there are several.
- **`--corrected`** finds a sample for a file outside a set just if it has no mark, and exactly one is
  at the depth in its name. If the file is recorded, it has no mark, and has that depth and that sample's
  measurement. The option never makes up a measurement. That the file comes last in its sample is only
  tested.
- **Measurements.** `add` changes no measurement that's recorded, with or without `--corrected`. No
  command loses the measurement of a picture that's found in its recorded place. Nor does any while a
  link is seen directly in the well, or under that picture's name in a layer's folder. None gives one
  name two measurements, unless the register already has such a name. That `add` records either every
  new picture or none is only tested.
- **A move by hand** is only followed to a file of the same name, and only if all recorded pictures of
  that name have one measurement. No command drops that measurement while a file of the name is found
  in a layer's folder. How several records are matched with several such files is only tested.
- **Doubtful names** are told by the rule above, and none is newly recorded without `--as-read`.
- **Boundaries.** An interval is found to cross just the layers' tops that are deeper than its own top
  and no deeper than its base, shallowest first.
- **Moves.** A plan moves just the pictures whose place changes, each once, from its old place to its
  new one.
- **The list** that's worked out has every sample that changes layers, or was still waiting to be
  listed. If none was waiting, it has no others. A row counts the pictures that went from its old layer
  to its new one, which may not be all of the sample's. However many corrections go unlisted, a picture's
  old layer is the one last listed, unless it's back there, when its way back is listed. A new file gets
  the old layer of one of its sample's pictures in the same folder, if there are any. Which one is only
  tested, as is the old layer after a move by hand. `apply` tries to print a list as soon as the
  pictures have moved, and changes only count as listed once it's printed. That a waiting list is kept
  from run to run, and that `recover` prints it, is only tested.
- **Refusals.** `preview` changes nothing. Apart from recovering an interrupted run, `apply` changes
  nothing until its checks have passed. That the checks find each problem in the well, such as a missing
  picture, a link or a file in the way, is only tested.
- **Files.** The only file that's written is the register, and a picture is never renamed over another
  file. Recovery flushes the well's folder to the disk before it moves a picture. A file's name is only
  removed after a check that the same file is in its place, though that check is only tested.

Checked on every run: the register is in order of measurement, it has no two pictures in one place, and
the words that it keeps for each picture could be part of a name. A new name still reads as a picture's
once it has its extension.

The tests compare with a simple model, on names of many shapes, with pictures added, cropped, deleted
and moved between corrections. They try kills, power cuts, failing disks and other programs at work in
the well. Power cuts, read-only folders, NFS and disks that ignore case are only simulated. A script
tries 65,000 pictures on a real disk.
