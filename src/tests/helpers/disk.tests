// Looks at the simulated disk, and changes it as a user would by hand. The well is the folder w.
import file_details
import io
import server/scenarios { main_host, read_file, remove_file, write_file }

// Every file in the well but the register and its drafts, with what it holds.
pub fn files() -> List<Text> {
  found = main_host().edit_disk((edit disk) => disk.files.filter_map((path, contents) => {
    if path.contains("refile-register") { return none }
    "{try path.strip_prefix("w/")} {contents.utf8_lossy()}"
  }))

  found.sorted()
}

pub fn is_folder(path: Str) -> Bool { main_host().edit_disk((edit disk) => disk.is_folder(path)) }

// The disk decides whether case counts.
pub fn is_taken(path: Str) -> Bool { main_host().run_function(() => io.exists(in_well(path))) }

pub fn in_well(path: Str) -> Path {
  top: Path = "w"
  top.inside(path) else panic("the path is in the well")
}

pub fn save_files(paths: [Str]) {
  for path in paths { write_file("w/{path}", path) }
}

pub fn move_by_hand(from: Str, to: Str) {
  write_file("w/{to}", read_file("w/{from}") else panic("the picture is there"))
  remove_file("w/{from}")
}

pub fn rename_folder(from: Str, to: Str) {
  main_host().run_function(() => if io.exists("w/{from}") { io.rename_new("w/{from}", "w/{to}") })
}

pub fn make_folder(path: Str) {
  main_host().edit_disk((edit disk) => { disk.folders[path] = true })
}

// Moves a folder or a file out of the well, and leaves a link to `target` in its place.
pub fn replace_with_link(path: Str, target: Path) {
  main_host().run_function(() => {
    io.rename_new(in_well(path), "elsewhere")
    file_details.make_symlink(target, in_well(path))
  })
}

pub fn saved_register() -> Text {
  read_file("w/refile-register.json") else panic("the well has a register")
}

pub fn edit_register(from: Str, to: Str) {
  saved = saved_register()
  expect saved.contains(from)
  write_file("w/refile-register.json", saved.replace(from, to))
}

pub fn ignore_case() {
  main_host().edit_disk((edit disk) => { disk.ignores_case = true })
}
