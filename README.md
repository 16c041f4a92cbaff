# refile

Microfossil specialists name their slide pictures by depth in a well, and keep them in a folder for
each rock layer. When the well's depth scale is revised, `refile` renames every picture to its
corrected depth, moves it to its new layer, and lists the samples that changed layers. It remembers
each picture's original measurement and always works from that, so corrections never pile up. It
runs on Linux.

## An example

Build the program in this folder, put it on your PATH as `refile`, and go to an empty folder:

    stet build
    cp tmp/main tmp/refile
    export PATH="$PWD/tmp:$PATH"
    cd "$(mktemp -d)"

A well is a folder, and every folder directly inside it is a rock layer. Make a small one, and run
`add`, which records the depth in each name as that picture's original measurement:

    mkdir -p well/Chalk well/Marl
    touch well/Chalk/1200m.jpg well/Chalk/1210m.jpg well/Marl/1220.5m_x40.jpg
    refile add well

A correction takes two tables. One has pairs of old and new depths, and the other has each layer's
top on the new scale. Write them, and apply the correction:

    printf 'old,new\n1200,1202\n1220,1226\n' > pairs.csv
    printf 'layer,top\nChalk,1100\nMarl,1213\n' > layers.csv
    refile apply well pairs.csv layers.csv

It lists the one sample that changed layers, and then says on standard error what it did:

    measured,depth,old layer,new layer,pictures
    1210.000,1214.000,Chalk,Marl,1
    refile: renamed 3 of 3 pictures

The pictures are now Chalk/1202.000m.jpg, Marl/1214.000m.jpg and Marl/1226.500m_x40.jpg. Their
measurements are in well/refile-register.json, the register, which has to stay with them.

## The commands

| Command | What it does |
|-|-|
| `add WELL` | It records new pictures that are named by their original measurements. |
| `add WELL --corrected` | It records new pictures that are named at a sample's corrected depth. |
| `preview WELL PAIRS LAYERS` | It shows what `apply` would list, and changes nothing. With `--renames` it shows every rename instead, and with `--boundaries` the layers' tops that cuttings would cross. |
| `apply WELL PAIRS LAYERS` | It refiles the pictures, and lists the samples that changed layers. |
| `list WELL` | It lists each recorded picture with its measured and its corrected depth. |
| `forget WELL` | It drops the records of pictures that you've deleted. |
| `recover WELL` | It finishes or undoes an interrupted correction, as `add`, `apply` and `forget` do first. It also lists any changes of layer that haven't been listed yet. |

The exit code is 1 for a refusal, 2 for a wrong command line, and 3 for a file that can't be read or
written.

## Everyday rules

- **The tables** are UTF-8 CSV, with rows in any order, and depths in meters with up to three
  decimals. `old` is always the original measurement, so each table of pairs replaces the one before
  it. A sample beyond the pairs shifts with the nearest pair, and one on a boundary belongs to the
  layer below it.
- **A picture** is any file in a layer's folder with one depth in its name, at the start or after an
  underscore or a space, as in A7_1234.5m_x40.tif. The rest of the name is kept. Other files, links
  and deeper folders are left alone, and named on standard error.
- **Cuttings** have an interval in place of the depth, as in 1200-1210m.jpg. Both ends are
  corrected, and the picture is filed by the deeper one, its base.
- **A sample** is all the files with one measured depth, or one measured interval. Samples that land
  on one depth are marked from the top, as 1202.000m~1.jpg and 1202.000m~2.jpg.
- **A picture and its notes stay together.** A name's stem is all of it before the first dot after
  the `m` of its depth. A sample's files in one folder with one stem are a set, as 1210m.jpg,
  1210m.xmp and 1210m.jpg.xmp are, and they always get the same new stem.
- **Later notes join their picture's set.** If you save 1214.000m.xmp beside a 1214.000m.jpg that
  was measured at 1210 m, `add` records it at 1210 m too, and says so.
- **A crop that's named at the corrected depth,** such as 1214.000m_crop.jpg, needs
  `add WELL --corrected`. It then takes the measurement of the sample that `list` shows at that
  depth. If any file has no sample there, or several, nothing is recorded. The option goes for all
  the new files, so add those that are named by their measurements at another time.
- **You can move a picture to another layer's folder, or rename a folder,** but don't rename a
  picture by hand. A picture is known by its name, never by its contents, so run `forget` before you
  reuse a deleted picture's name.
- **Pictures are renamed, never copied,** by way of the well's .refile-holding folder, and Ctrl-C is
  ignored while they're in there. After a kill or a power cut, run `apply` again. `recover` also
  puts them back in their layers, but on the old scale if the correction hadn't yet taken effect.

## Limits, and what to do about them

- **A plain `add` takes a corrected depth for a measurement,** with no warning, and the next
  correction then piles up on the last. That happens in three ways:
  - *The register is lost.* Back it up with the pictures, and keep what `list` prints after each
    correction. If it's lost all the same, rename each picture to its measurement before you run
    `add`.
  - *You move a folder deeper, as from Marl to Done/Marl, run `forget`, and later bring it back.*
    Its pictures look deleted, as does any that's taken out of the well with no link left behind. So
    bring them back instead of running `forget`. If you've run it, rename them to the measurements
    that it printed before you run `add`.
  - *You add a crop without `--corrected`.* Running it again with the option does nothing. Before
    the next correction, take the crop out of the well, run `forget`, put it back, and add it with
    the option.
- **A register from an earlier backup can give a picture another's measurement,** since a later
  correction may have given it the other's old name. Only restore a register together with the
  pictures from the same backup. If pictures are called missing after a restore, don't run `forget`.
- **A picture that's dragged away from its notes is parted from them.** The next correction brings
  both to one folder, but gives them different marks, as in 1214.000m~1.jpg and 1214.000m~2.xmp. So
  move them together, or drag the picture back before you run `apply`. If they already have their
  marks, take the notes out of the well, run `forget`, put them back under the picture's stem, and
  run `add`.
- **Hidden companions, such as `._1210m.jpg`, and a scan's data folder stay behind,** and may end up
  beside another picture that takes the old name. Such a folder is named as left alone, but a hidden
  file isn't mentioned. Save what `preview --renames` prints before you run `apply`, and then move
  and rename them by hand to match.

## Rarer cases

- **A doubtful name** has a number just before its depth, which may be part of it. If any new name
  is doubtful, `add` records nothing, and shows how it read each. Rename those that are misread, and
  run `add WELL --as-read` for the rest.
  - A number counts if it begins the name or follows a space, underscore, hyphen, dot or comma, and
    only spaces, underscores, hyphens, commas, en dashes, em dashes and `to` in any case lie between
    it and the depth. So 1210_5m.jpg, 1200_to_1210m.jpg and "Åsgard 2 1210m.jpg" are doubtful, and
    A7_1210m.jpg isn't. An interval is also doubtful if it's longer than 30 m, as
    "slide 3-1210m.jpg" is.
  - Other words between the numbers still pass, and other spellings can be misread, so look at
    `list` after you add such names. "1200 bis 1210m.jpg" is recorded at 1210 m, A1210_5m.jpg is
    recorded at 5 m, and IMG_1195-1210m.jpg passes for an interval.
- **A new sample with the very stem of a corrected picture** would join that picture's set. Put a 0
  before its depth, as in 01214.000m.tif.
- **A mark never chooses a sample.** So `--corrected` refuses a file such as 1215.000m~2_crop.jpg,
  unless it joins a set. Name it by its measurement, without the mark, and use a plain `add`.
- **Symbolic links are never followed.** While a picture is missing and a link might hide it, `add`,
  `preview`, `apply` and `forget` are refused. Put the real folder or file back, or take out a link
  that's unrelated.

NOTES.md has the remaining rules.

## What's proved, and what's only tested

A rule that's proved holds for every input, unless the run stops on an internal error or runs out of
memory. A rule that's tested has been tried on examples and on generated wells. In short, the plan
for a correction is proved, and carrying it out on the disk is tested. The proofs take the register
as true, so they don't protect you from the limits above.

### Proved

- **Corrections never pile up.** A picture's depth comes from its recorded measurement and the
  latest pairs alone. A depth that's in the pairs gets exactly its new depth, one between two pairs
  gets the nearest millimeter on their line, and one beyond them shifts with the nearest pair. Each
  end of an interval is corrected in the same way.
- **Samples keep their order.** A deeper measurement never gets a shallower depth. Pairs are
  accepted if there's at least one and they keep the order, and not otherwise.
- **Every picture is given the layer of its corrected depth,** or of its base, and all of a sample's
  pictures get the same depth and layer. This step is refused just when a picture would land above
  the surface or in no layer.
- **A list of layers is accepted** if it has at least one, their tops differ, no name has two
  spellings, and none is lost+found or refile-register.json, and not otherwise.
- **No two pictures are given the same name.** Each new name reads back as its corrected depth,
  keeps its extension, and isn't hidden. No set is split, and no two are joined. The plan moves just
  the pictures whose name or folder changes, each of them once.
- **No picture is written to, or renamed over another file.** The only file that's written is the
  register. `preview` changes nothing, and `apply` changes nothing until its checks have passed,
  except to recover an interrupted run.
- **The list has every sample that changes layers,** and every one that was still waiting because an
  earlier list wasn't printed. If none was waiting, it has no others. Each row counts the pictures
  that made that change. However many lists went unprinted, a picture's old layer is the one last
  listed, unless it's back there, when its way back is listed. `apply` tries to print the list as
  soon as the pictures have moved, and a change only counts as listed once that has succeeded.
- **`--boundaries` finds just the layers' tops** that are deeper than an interval's top and no
  deeper than its base, shallowest first.
- **Measurements are kept.** `add` changes none that's recorded. No command drops the record of a
  picture that's found in its place, or that a link it has seen might hide. If a name has one
  measurement, that's kept while a file of the name is found in any layer's folder. No command gives
  one name two measurements, unless the register already has such a name.
- **A move by hand is only followed to a file of the same name,** and only if that name has one
  measurement.
- **Later notes get their set's measurement** and corrected depth, and the words that its new names
  are made from. A new file beside pictures of its sample makes no row of its own in a list that's
  waiting.
- **`--corrected` never makes up a measurement.** A file that joins no set finds a sample if it has
  no mark and exactly one sample is at the depth in its name, and not otherwise. If it's recorded,
  it has that sample's measurement.
- **No doubtful name is newly recorded without `--as-read`,** and doubtful names are told by the
  rule above.

### Checked on every run

The program stops if the register isn't in order of measurement, has two pictures in one place, or
keeps words for a picture that couldn't be part of a name. It also checks that each new name still
reads as a picture's once it has its extension.

### Only tested

- **Reading and printing are only tested.** That covers the tables, which characters a layer's name
  may have, the depth in a new file's name, where a stem ends, the register's file, searching the
  folders, and the text of lists and messages.
- **Carrying out a plan is only tested.** The tests show that the files, the register and the
  printed list match the plan, even after a crash, and that a waiting list is kept from run to run
  until it's printed. A crash can leave one picture under two names. It's proved that recovery
  flushes the well's folder first, and asks whether the two are one file before it removes a name,
  but the answer is only tested.
- **Finding what's wrong in a well is only tested,** such as a missing picture, a link or a file in
  the way. So is the rule that `add` records either every new picture or none.
- **The finer points of names and order are only tested.** These are that a name keeps its other
  words, that stems differ by more than case, how names and marks sort, and that a new file comes
  last in its sample. So are which waiting row a new file shares if there are several, and how
  several moved pictures of one name are matched with their records.

The tests compare the program with a simple model, on names of many shapes, with pictures added,
cropped, deleted and moved between corrections. They try kills, power cuts, failing disks and other
programs at work in the well. Power cuts, read-only folders, NFS and disks that ignore case are only
simulated. A script tries 65,000 pictures on a real disk.

To check all of this, run `stet prove --thorough` and then `stet test --thorough --scripts`. The
tests that run the whole program are in src/tests, with a file for each subject.
