# refile

Renames and regroups microscope pictures when a well's depth scale is revised. It always works from
the original measurement, so corrections never pile up. It runs on Linux.

`stet build` writes the program to tmp/main. Put that on your PATH as `refile`.

## An example

A well is a folder, and every folder directly inside it is a rock layer.

    mkdir -p well/Chalk well/Marl
    touch well/Chalk/1200m.jpg well/Chalk/1210m.jpg well/Marl/1220.5m_x40.jpg
    refile add well

`add` records the depth in each name as that picture's original measurement. Now give it the pairs
of old and new depths, and each layer's top on the new scale:

    printf 'old,new\n1200,1202\n1220,1226\n' > pairs.csv
    printf 'layer,top\nChalk,1100\nMarl,1213\n' > layers.csv
    refile apply well pairs.csv layers.csv

It lists the samples that changed layers:

    measured,depth,old layer,new layer,pictures
    1210.000,1214.000,Chalk,Marl,1

The pictures are now Chalk/1202.000m.jpg, Marl/1214.000m.jpg and Marl/1226.500m_x40.jpg.

| Command | What it does |
|-|-|
| `add WELL` | Records new pictures. Their names have to give original measurements. |
| `preview WELL PAIRS LAYERS` | Shows what `apply` would list, or with `--renames` every rename. |
| `apply WELL PAIRS LAYERS` | Refiles the pictures, and lists the samples that changed layers. |
| `list WELL` | Lists each recorded picture with its measured and its corrected depth. |
| `forget WELL` | Drops the records of pictures that you've deleted. |
| `recover WELL` | Finishes or undoes an interrupted correction, as `add`, `apply` and `forget` do first. |

The exit code is 1 for a refusal, 2 for a wrong command line, and 3 for a file that can't be read or
written.

## How it works

- **Tables** are UTF-8 CSV, with rows in any order, and depths in meters with up to three decimals.
  `old` is always the original measurement. A sample beyond the pairs shifts with the nearest pair.
  A sample on a boundary belongs to the layer below it.
- **A picture** is any file in a layer's folder with one depth in its name, at the start or after an
  underscore or a space, as in A7_1234.5m_x40.tif. The rest of the name is kept. Other files, links
  and deeper folders are left alone, and named on standard error.
- **Samples that land on one depth** are marked from the top: 1202.000m~1.jpg, 1202.000m~2.jpg.
- **The measurements** are kept in the well's refile-register.json, so keep that with the pictures.
  You can move a picture to another folder, or rename a folder, but don't rename a picture by hand.
- **Pictures are renamed, never copied,** by way of the well's .refile-holding folder. Ctrl-C is
  ignored while they're in there. After a kill or a power cut, run `recover`, or `apply` again.

## What's proved, and what isn't

Proved, for every input:
- A list of pairs is accepted just when it isn't empty and keeps the order.
- A deeper measurement never gets a shallower corrected depth.
- Each pair is met exactly, a depth between two is the nearest millimeter on their line, and a depth
  beyond them shifts with the nearest.
- The plan for a correction keeps every picture and its measurement, and gives it its corrected depth
  and the layer at that depth. Earlier corrections make no difference to that depth.
- The only file that's written is the register, and every rename of a picture is of the kind that
  refuses to replace. A file's name is only removed after a check that its place holds the same
  file, though that check is only tested. `preview` only locks and reads.

Checked on every run: no two pictures are planned for the same place.

Only tested: reading the tables and the names, the new names themselves, the list of changed layers,
that a refusal moves nothing, and that the disk ends up as planned. The tests compare with a simple
model, and try kills, power cuts, failing disks and other programs at work in the well. A script
tries 50,000 pictures on a real disk.
