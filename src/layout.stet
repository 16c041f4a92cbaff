// What the names in a well's folders stand for, apart from its pictures and layers.
import io

// It isn't hidden, so that it comes along when the well is copied.
pub const register_file = "refile-register.json"

// Whether a file or folder of this name goes unseen when the well is looked at. A well at the top
// of a disk has a lost+found, which only root can read.
pub fn is_passed_over(name: Str) -> Bool { is_hidden(name) or name == "lost+found" }

pub fn is_hidden(name: Str) -> Bool { name.starts_with(".") }

// Two names may be one file, by a hard link or on a disk that ignores case.
pub fn is_same_file(folder: io.Folder, first: Str, second: Str) -> Bool {
  folder.stat(first) is some(a) and folder.stat(second) is some(b) and a.is_same_file(b)
}
