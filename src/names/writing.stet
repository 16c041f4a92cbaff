// Writes a name at a new depth, with any mark, so that it reads back as that depth.
part of names

// The name at another depth, whose numbers are padded with zeros to `width` and followed by `mark`.
pub fn Label.name_at(self, depth: Span, width: Size, mark: Str) -> Text {
  claim if is_mark_or_empty(mark) and depth.kind() == @measured.kind() {
    consists_of(result, @prefix, depth, mark.bytes + @suffix.bytes)
  }

  base = padded_meters(depth.base(), width)
  spec ending = mark.bytes + @suffix.bytes
  if depth is :interval(interval) {
    top = padded_meters(interval.top, width)
    return "{@prefix}{top}-{base}m{mark}{@suffix}"
  }

  spec name = @prefix.bytes + base.bytes + ['m'] + ending
  prove if is_mark_or_empty(mark) { has_depth_between(name, @prefix, depth.base(), ending) } by {
    parts_make_a_name(@prefix, base, depth.base(), ending)
  }

  "{@prefix}{base}m{mark}{@suffix}"
}

// A mark is a ~ and digits. A set that needs none has the empty text in its place, so that every
// name is put together in one way.
pub spec fn is_mark_or_empty(mark: [u8]) -> Bool {
  every at, byte in mark {
    if at == 0 { byte == '~' } else { byte.is_digit() }
  }
}

pub fn Label.is_marked(self) -> Bool {
  claim result == starts_with_mark(@suffix)

  @suffix.starts_with("~") and @suffix.get(1) is some(next) and next.is_digit()
}

pub spec fn starts_with_mark(suffix: [u8]) -> Bool {
  any end in 2..=suffix.size { is_mark_or_empty(suffix[..end]) }
}

// Whether this is the name of a visible file, with just `depth` between `prefix` and `suffix`.
pub spec fn consists_of(name: [u8], prefix: [u8], depth: Span, suffix: [u8]) -> Bool {
  match depth {
    :single(single) => has_depth_between(name, prefix, single, suffix)
    :interval(interval) => has_interval_between(name, prefix, interval, suffix)
  }
}

spec fn has_depth_between(name: [u8], prefix: [u8], depth: Int, suffix: [u8]) -> Bool {
  opaque
  if not has_only_depth_at(name, prefix.size) { return false }
  end = name.skip(prefix.size, number_bytes)
  name[0] != '.'
    and not name.has('/')
    and name[..prefix.size] == prefix
    and spells(name[prefix.size..end], depth)
    and name[end + 1..] == suffix
}

spec fn has_interval_between(name: [u8], prefix: [u8], interval: Interval, suffix: [u8]) -> Bool {
  opaque
  base = base_of_interval_at(name, prefix.size) else return false
  end = name.skip(base, number_bytes)
  has_first_interval_at(name, prefix.size, base)
    and has_no_depth(name)
    and name[0] != '.'
    and not name.has('/')
    and name[..prefix.size] == prefix
    and spells(name[prefix.size..name.skip(prefix.size, number_bytes)], interval.top)
    and spells(name[base..end], interval.base)
    and name[end + 1..] == suffix
}

// Whether a file of this name is seen in a layer's folder, and taken for a picture at `depth`. An
// interval's name mustn't also pass for a single depth's, as "1200m-1210m.jpg" does.
pub spec fn reads_as(name: Str, depth: Span) -> Bool {
  not is_passed_over(name)
    and parse_as(name, depth.kind()) is some(label)
    and label.measured == depth
    and (depth is :single(_) or has_no_depth(name))
}

pub proof fn a_name_reads_as_one_depth(name: Str, a: Span, b: Span) {
  require reads_as(name, a), reads_as(name, b)
  claim a == b
}

// The next run takes the name for a picture, and reads both of an interval's ends.
pub proof fn a_name_that_reads_back_is_found(name: Str, depth: Span) {
  require reads_as(name, depth)
  claim parse(name) is some(label) and (depth is :single(_) or label.measured == depth)
}

pub proof fn a_new_name_reads_back(name: Str, prefix: [u8], depth: Span, suffix: [u8]) {
  require consists_of(name, prefix, depth, suffix)
  claim reads_as(name, depth)
  claim parse_as(name, depth.kind()) is some(label)
    and label.prefix.bytes == prefix
    and label.measured == depth
    and label.suffix.bytes == suffix
}
