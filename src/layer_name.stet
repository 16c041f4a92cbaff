// The rules for a layer's name, which is also its folder's.
import io
import unicode
import ./layout { is_passed_over, is_same_file, register_file }

// This is all that's asked of a folder in the well, or of a layer in the register. The other rules
// are just for a table of layers, since an older register may break them and still has to be read.
pub type LayerName = Text where is_layer_name(it)

fn is_layer_name(name: Str) -> Bool {
  not (name.is_empty() or name.starts_with(".") or name.has('/') or name.bytes.any(b => b < ' '))
}

pub type BadName = no_folder(Text) | forbidden(Text, Ban) | two_spellings(Text, Text)

pub table Ban           | reason: Str {
  passed_over           | "no pictures are looked for there"
  register              | "it's the register's name"
  register_on_this_disk | "it's the register's name on this disk"
}

pub fn BadName.message(self) -> Text {
  match self {
    :no_folder(name) => "\"{name}\" can't name a folder"
    :forbidden(name, ban) => "{name} can't be a layer, since {ban.reason}"
    :two_spellings(a, b) => "{a} and {b} would be one folder on some disks"
  }
}

// Reads one name from a table.
pub fn parse(cell: Str) -> LayerName {
  if not cell.has_controls() and LayerName.of(cell) is some(name) { return name }
  fail BadName.no_folder(cell)
}

// Checks a whole table's names. One may repeat, as it does where a fault repeats the rock.
pub fn check_all(names: [LayerName]) {
  claim succeeds == are_allowed(names)

  if names.first_where(name => is_passed_over(name)) is some(name) {
    fail BadName.forbidden(name, :passed_over)
  }

  if names.any(name => name == register_file) { fail BadName.forbidden(register_file, :register) }
  check_spellings(names)
}

// Only the disk can tell which other spellings it takes for the register's name.
pub fn check_on_disk(well: io.Folder, name: Str) {
  if is_same_file(well, name, register_file) {
    fail BadName.forbidden(name, :register_on_this_disk)
  }
}

pub spec fn are_allowed(names: [LayerName]) -> Bool {
  has_one_spelling_each(names)
    and every name in names { name != "lost+found" and name != "refile-register.json" }
}

spec fn has_one_spelling_each(names: [LayerName]) -> Bool {
  every a in names {
    every b in names {
      if unicode.name_key(a) == unicode.name_key(b) { a == b }
    }
  }
}

fn check_spellings(names: [LayerName]) {
  claim succeeds == has_one_spelling_each(names)

  var spellings = Map<Text, Text>()
  for at, name in names {
    invariant every seen in names[..at] { spellings.get(unicode.name_key(seen)) == seen }
    invariant every key, first in spellings {
      any seen in names { seen == first and unicode.name_key(seen) == key }
    }

    first = spellings.get_or_insert(unicode.name_key(name), name)
    if first != name { fail BadName.two_spellings(first, name) }
  }
}
