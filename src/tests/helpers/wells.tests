// The wells that tests begin with.
import server/scenarios { CommandResult, run_command, write_file }
import ../../main { with_machine }
import ./disk { save_files }
import ./runs { apply, no_changes }

// Each picture holds its own word, so that it can be recognized under any name.
pub fn with_new_well(scene: fn()) {
  with_machine(() => {
    write_file("w/Chalk/0010.000m.jpg", "ten")
    write_file("w/Chalk/0011.000m.jpg", "eleven")
    write_file("w/Marl/0012.000m.jpg", "twelve")
    write_file("pairs", "old,new\n10,11\n12,13\n")
    write_file("layers", "layer,top\nChalk,0\nShale,12\n")
    scene()
  })
}

pub fn with_well(scene: fn()) {
  with_new_well(() => {
    expect run_command("add w")
      == CommandResult { stderr: "refile: recorded the measured depth of 3 pictures\n" }
    scene()
  })
}

// Its files before and after `apply`, and the list that `apply` prints.
pub const as_measured: List<Text> = [
  "Chalk/0010.000m.jpg ten",
  "Chalk/0011.000m.jpg eleven",
  "Marl/0012.000m.jpg twelve",
]

pub const as_corrected: List<Text> = [
  "Chalk/0011.000m.jpg ten",
  "Shale/0012.000m.jpg eleven",
  "Shale/0013.000m.jpg twelve",
]

pub const changes = "{no_changes}11.000,12.000,Chalk,Shale,1\n12.000,13.000,Marl,Shale,1\n"

// A well with these files added, and the two tables of README.md's example.
pub fn with_added(paths: [Str], scene: fn()) {
  with_machine(() => {
    save_files(paths)
    write_file("pairs", "old,new\n1200,1202\n1220,1226\n")
    write_file("layers", "layer,top\nChalk,1100\nMarl,1213\n")
    expect run_command("add w").exit_code == 0
    scene()
  })
}

// README.md's example, before its `apply`, which takes 1210 m to Marl/1214.000m.jpg.
pub fn with_example(scene: fn()) {
  with_added(["Chalk/1200m.jpg", "Chalk/1210m.jpg", "Marl/1220.5m_x40.jpg"], scene)
}

pub fn with_applied_example(scene: fn()) {
  with_example(() => {
    expect run_command(apply).exit_code == 0
    scene()
  })
}

// The samples from 1210 m and 1211 m are at Marl/1215.000m~1.jpg and Marl/1215.000m~2.jpg.
pub fn with_tied_samples(scene: fn()) {
  with_example(() => {
    save_files(["Chalk/1211m.jpg"])
    write_file("pairs", "old,new\n1200,1202\n1210,1215\n1211,1215\n")
    expect run_command("add w").exit_code == 0 and run_command(apply).exit_code == 0
    scene()
  })
}

pub fn with_cuttings(scene: fn()) {
  paths = [
    "Chalk/1190-1200m_DC.jpg",
    "Chalk/1200-1210m.jpg",
    "Chalk/1200-1210m.xmp",
    "Chalk/1200m-1210m.jpg",
    "Chalk/1205m.jpg",
    "Chalk/1210m.jpg",
    "Chalk/A7_1207.5 to 1210m.tif",
    "Marl/1210m to 1220m.jpg",
    "Marl/1230-1220m.jpg",
  ]
  with_added(paths, () => {
    write_file("layers", "layer,top\nChalk,1195\nMarl,1213\nSand,1220.5\nShale,1226\n")
    scene()
  })
}

// Folders to drag pictures to. They're in byte order, which isn't that of their paths, or a
// dictionary's.
pub const folders: List<Text> = ["Best", "Marl", "Marl 2", "Marlstone", "best"]

pub type Folder = Int where 0 <= it <= 4
