part of route

// The legs from `first` up to `last` are all that lie between the two places.
proof fn close_headings_make_a_stretch(
  route: Route,
  from: F64,
  to: F64,
  first: Int,
  last: Int,
  low: F64,
  high: F64,
) {
  require 0 <= first <= last <= route.legs.size
  require every i in 0..first { route.legs[i].end <= from }
  require every i in last..route.legs.size { to <= route.legs[i].start }
  require every i in first..last { low <= route.legs[i].heading <= high }
  require last - first <= 1 or high <= low + widest_stretch

  claim route.is_one_stretch(from, to)

  prove every i in first..last {
    not (route.legs[i].heading > route.legs[i].heading + widest_stretch)
  }

  prove every i in first..last {
    low + widest_stretch <= route.legs[i].heading + widest_stretch
  }
}

proof fn distant_headings_end_a_stretch(
  route: Route,
  from: F64,
  turn: F64,
  lowest: Int,
  highest: Int,
) {
  require 0 <= lowest < route.legs.size, 0 <= highest < route.legs.size
  require route.legs[lowest].end > from, route.legs[lowest].start <= turn
  require route.legs[highest].end > from, route.legs[highest].start <= turn
  require route.legs[highest].heading > route.legs[lowest].heading + widest_stretch

  claim every further: F64 {
    if turn < further { not route.is_one_stretch(from, further) }
  }
}
