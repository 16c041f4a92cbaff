// Where in the well a sample is from: a single depth, or an interval, as cuttings are.
import json { Json }
import ./depth { Depth, meters }

pub data Interval { top: Depth, base: Depth } where top <= base

// An interval whose ends are equal is still an interval.
pub type Span = single(Depth) | interval(Interval)

// A single depth is saved as a bare number.
pub Span is Json { tag = :untagged }

pub type Kind = single | interval

pub fn Span.kind(self) -> Kind {
  match self {
    :single(_) => :single
    :interval(_) => :interval
  }
}

pub fn Span.top(self) -> Depth {
  match self {
    :single(depth) => depth
    :interval(interval) => interval.top
  }
}

pub fn Span.base(self) -> Depth {
  match self {
    :single(depth) => depth
    :interval(interval) => interval.base
  }
}

// Lists run by base and then by top, with a single depth after the intervals that end there.
pub fn Span.rank(self) -> (Depth, Bool, Depth) { (@base(), self is :single(_), @top()) }

pub fn Span.meters(self) -> Text {
  match self {
    :single(depth) => meters(depth)
    :interval(interval) => "{meters(interval.top)}-{meters(interval.base)}"
  }
}
