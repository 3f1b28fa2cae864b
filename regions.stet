// Positions in the two copies. Items are counted from 0, and a position lies between two items.

pub type Side = saved | current

pub fn Side.other(self) -> Side {
  if self == :saved { :current } else { :saved }
}

// The items from `start` up to but not including `end`. An empty span is a place between items.
pub data Span { start: Size, end: Size } where start <= end

pub fn Span.size(self) -> Size { @end - @start }

pub fn Span.is_empty(self) -> Bool { @start == @end }

pub fn Span.shift(edit self, distance: Int) {
  require -@start <= distance <= Size.largest() - @end

  self = Span { start: @start + distance, end: @end + distance }
}

// A span of each copy, where one stands in place of the other.
pub data Region { saved: Span, current: Span }

pub fn Region.of(
  saved_start: Size,
  saved_end: Size,
  current_start: Size,
  current_end: Size,
) -> Region {
  require saved_start <= saved_end, current_start <= current_end

  Region {
    saved: Span { start: saved_start, end: saved_end },
    current: Span { start: current_start, end: current_end },
  }
}

// The number of items in both spans together.
pub fn Region.size(self) -> Int { @saved.size() + @current.size() }

pub fn Region.on(self, side: Side) -> edit Span {
  match side {
    :saved => @saved
    :current => @current
  }
}

// The region from this one's start to the end of a later one.
internal fn Region.through(self, later: Region) -> Region {
  proved require @saved.start <= later.saved.end, @current.start <= later.current.end

  Region.of(@saved.start, later.saved.end, @current.start, later.current.end)
}
