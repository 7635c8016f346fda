// The tubes of a frame, and which of them ends on which.

// Directions as the rider sees them. They name a tube's ends, and the marks along its sides.
pub type Side = front | rear | top | bottom | left | right

pub table opposite(side: Side) -> Side {
  :front  => :rear
  :rear   => :front
  :top    => :bottom
  :bottom => :top
  :left   => :right
  :right  => :left
}

pub type End = start | finish

pub fn End.other(self) -> End {
  if self == :start { :finish } else { :start }
}

// Something that each of a tube's two ends has.
pub data PerEnd<T> { start: T, finish: T }

pub fn per_end<T, E>(value_at: fn(End) -> T fails E) -> PerEnd<T> {
  PerEnd { start: value_at(:start), finish: value_at(:finish) }
}

pub fn PerEnd.at(self, end: End) -> read T {
  // Other claims call this, so a slip here would change them too.
  claim identical(result, if end == :start { @start } else { @finish })

  match end {
    :start => @start
    :finish => @finish
  }
}

// The shell is the bottom bracket's. Both of a tube's templates have their seams on its `seam`
// side.
pub table Tube    | start: Side | finish: Side | seam: Side {
  shell           | :right      | :left        | :top
  head_tube       | :bottom     | :top         | :rear
  seat_tube       | :bottom     | :top         | :rear
  down_tube       | :rear       | :front       | :top
  top_tube        | :rear       | :front       | :top
  left_chainstay  | :rear       | :front       | :top
  right_chainstay | :rear       | :front       | :top
  left_seatstay   | :bottom     | :top         | :rear
  right_seatstay  | :bottom     | :top         | :rear
}

pub fn Tube.side_of(self, end: End) -> Side {
  // Other claims call this, so a slip here would change them too.
  claim result == if end == :start { @start } else { @finish }

  match end {
    :start => @start
    :finish => @finish
  }
}

pub fn Tube.end_at(self, side: Side) -> End? {
  if side == @start { :start } else if side == @finish { :finish } else { none }
}

// An end's host is the tube that it stands on. An end that has none is cut square.
pub table host_of(tube: Tube, end: End) -> Tube? {
  :seat_tube or :down_tube            | :start  => :shell
  :top_tube                           | :start  => :seat_tube
  :down_tube or :top_tube             | :finish => :head_tube
  :left_chainstay or :right_chainstay | :finish => :shell
  :left_seatstay or :right_seatstay   | :finish => :seat_tube
  _                                   | _       => none
}

pub fn Tube.ends_on(self, other: Tube) -> Bool {
  host_of(self, :start) == other or host_of(self, :finish) == other
}

// Whether `other` belongs to the joint at this end: it's the host, or it ends on the same host.
pub fn Tube.meets(self, end: End, other: Tube) -> Bool {
  other != self and host_of(self, end) is some(host) and (other == host or other.ends_on(host))
}
