// The stem that a set's files share, and the extension that each has of its own.
part of names

// All of a name before the first dot after the "m" of its depth, or of its interval's base. The
// rest is its extension.
pub fn stem(name: Str, kind: Kind) -> Str {
  start = find_last_number(name, kind) else return name
  unit = name.skip(start, number_bytes)
  name[..unit + name[unit..].find_or_end('.')]
}

fn find_last_number(name: [u8], kind: Kind) -> Int? {
  match kind {
    :single => find_only_depth(name)
    :interval => (try find_interval(name)).1
  }
}

// The stem that a new file of this name would have.
pub fn stem_as_read(name: Str) -> Str {
  stem(name, if parse_interval(name) is none { :single } else { :interval })
}

pub fn extension(name: Str, kind: Kind) -> Str {
  claim result.size == 0 or result[0] == '.'
  claim name.bytes == stem(name, kind).bytes + result.bytes

  name[stem(name, kind).size..]
}

// Puts a name's extension on a stem that differs from its own only in the depth and the marks.
pub fn with_stem(name: Str, new_stem: Str, kind: Kind) -> Text {
  proved require parse_as(new_stem, kind) is not none and stem(new_stem, kind) == new_stem
  claim stem(result, kind) == new_stem and extension(result, kind) == extension(name, kind)
  claim every depth: Span {
    if depth.kind() == kind and reads_as(new_stem, depth) { reads_as(result, depth) }
  }

  renamed = new_stem + extension(name, kind)
  if parse_as(renamed, kind) is none {
    panic("the register's label for {name} doesn't fit its name")
  }

  proof an_extension_changes_no_reading(new_stem, extension(name, kind), renamed, kind)
  renamed
}

pub fn Label.without_extension(self) -> Label {
  claim not result.suffix.has('.')

  Label { ..self, suffix: @suffix[..@suffix.find_or_end('.')] }
}
