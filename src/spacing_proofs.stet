// Why a send is refused only if no spacing fits, and why the two passes otherwise find one.
part of spacing

// Each respaced cut has moved later as far as the cuts before it require, and no further.
spec fn is_pushed(was: [Int], now: [Int], needs: [Need], reach: Reach) -> Bool {
  now.size == was.size
    and (every need in needs {
      need.to < now.size
        and (not reach.respaces(need.to) or now[need.from] + need.frames <= now[need.to])
    })
    and every cut in 0..now.size {
      if now[cut] != was[cut] {
        reach.respaces(cut)
          and any need in needs { need.to == cut and now[need.from] + need.frames == now[cut] }
      }
    }
}

spec fn is_pulled(was: [Int], now: [Int], needs: [Need], reach: Reach) -> Bool {
  now.size == was.size
    and (every need in needs {
      need.to < now.size
        and (not reach.respaces(need.from) or now[need.from] + need.frames <= now[need.to])
    })
    and every cut in 0..now.size {
      if now[cut] != was[cut] {
        reach.respaces(cut)
          and any need in needs { need.from == cut and now[cut] + need.frames == now[need.to] }
      }
    }
}

spec fn heap(reach: Reach, anchor: Int, size: Int) -> [Int] {
  range_list(0, size)
    .map(cut => if reach.before < cut < reach.first or reach.last < cut < reach.after {
      anchor
    } else {
      cut
    })
}

spec fn is_packed_early(places: [Int], needs: [Need], reach: Reach) -> Bool {
  is_pushed(heap(reach, reach.before, places.size), places, needs, reach)
}

spec fn is_packed_late(places: [Int], needs: [Need], reach: Reach) -> Bool {
  is_pulled(heap(reach, reach.after, places.size), places, needs, reach)
}

spec fn has_room_before(early: [Int], needs: [Need], reach: Reach, frame: Int) -> Bool {
  frame > reach.before and every need in needs {
    if need.from < reach.first and reach.carries(need.to) {
      need.from < early.size and early[need.from] + need.frames <= need.to + frame - reach.first
    }
  }
}

spec fn has_room_after(late: [Int], needs: [Need], reach: Reach, frame: Int) -> Bool {
  frame < reach.after and every need in needs {
    if reach.carries(need.from) and need.to > reach.last {
      need.to < late.size and need.from + frame - reach.first + need.frames <= late[need.to]
    }
  }
}

// Pushing never takes a cut past its place in a spacing that meets the needs.
proof fn pushed_no_further(
  was: [Int],
  now: [Int],
  other: [Int],
  needs: [Need],
  reach: Reach,
  cut: Int,
) {
  require is_pushed(was, now, needs, reach) and meets(other, needs) and other.size == now.size
  require 0 <= cut < now.size and was[cut] <= other[cut]
  require every need in needs { need.from >= cut or was[need.from] <= other[need.from] }
  claim now[cut] <= other[cut]
  decreases cut

  if needs.first_where(need => need.to == cut and now[need.from] + need.frames == now[cut])
      is some(tight) {
    pushed_no_further(was, now, other, needs, reach, tight.from)
  }
}

proof fn pulled_no_further(
  was: [Int],
  now: [Int],
  other: [Int],
  needs: [Need],
  reach: Reach,
  cut: Int,
) {
  require is_pulled(was, now, needs, reach) and meets(other, needs) and other.size == now.size
  require 0 <= cut < now.size and was[cut] >= other[cut]
  require every need in needs { need.to <= cut or was[need.to] >= other[need.to] }
  claim now[cut] >= other[cut]
  decreases now.size - cut

  if needs.first_where(need => need.from == cut and now[cut] + need.frames == now[need.to])
      is some(tight) {
    pulled_no_further(was, now, other, needs, reach, tight.to)
  }
}

// No spacing leaves the carried cuts more room than packing does.
proof fn none_is_earlier(early: [Int], other: [Int], needs: [Need], reach: Reach, frame: Int) {
  require is_packed_early(early, needs, reach)
  require other.size == early.size and would_do(other, needs, reach, frame)
  claim has_room_before(early, needs, reach, frame)

  prove every need in needs {
    if need.from < reach.first { early[need.from] <= other[need.from] }
  } by {
    pushed_no_further(heap(reach, reach.before, early.size), early, other, needs, reach, need.from)
  }
}

proof fn none_is_later(late: [Int], other: [Int], needs: [Need], reach: Reach, frame: Int) {
  require is_packed_late(late, needs, reach)
  require other.size == late.size and would_do(other, needs, reach, frame)
  claim has_room_after(late, needs, reach, frame)

  prove every need in needs {
    if need.to > reach.last { late[need.to] >= other[need.to] }
  } by {
    pulled_no_further(heap(reach, reach.after, late.size), late, other, needs, reach, need.to)
  }
}

// Each side is packed against its own anchor.
spec fn packed_spacing(early: [Int], late: [Int], reach: Reach, frame: Int) -> [Int] {
  range_list(0, min(early.size, late.size)).map(cut => {
    if cut < reach.first {
      early[cut]
    } else if cut > reach.last {
      late[cut]
    } else {
      cut + frame - reach.first
    }
  })
}

proof fn packed_spacing_fits(early: [Int], late: [Int], needs: [Need], reach: Reach, frame: Int) {
  require is_packed_early(early, needs, reach) and has_room_before(early, needs, reach, frame)
  require is_packed_late(late, needs, reach) and has_room_after(late, needs, reach, frame)
  require early.size == late.size
  claim meets(packed_spacing(early, late, reach, frame), needs)
  claim reach.sends_to(packed_spacing(early, late, reach, frame), frame)

  // A cycle that runs from one side to the other only grows.
  unmoved = range_list(0, early.size)
  prove every need in needs { early[need.from] <= need.from or need.from >= reach.first } by {
    pushed_no_further(
      heap(reach, reach.before, early.size),
      early,
      unmoved,
      needs,
      reach,
      need.from,
    )
  }

  prove every need in needs { late[need.to] >= need.to } by {
    pulled_no_further(heap(reach, reach.after, late.size), late, unmoved, needs, reach, need.to)
  }
}

// Take the earlier of each cut's pushed place and its place in any spacing that fits. That fits
// too, so pulling stops there at the latest, and can't crowd a cut that doesn't give way.
proof fn two_passes_are_enough(
  pushed: [Int],
  pulled: [Int],
  fitting: [Int],
  needs: [Need],
  reach: Reach,
  frame: Int,
) {
  require fitting.size == pushed.size and meets(fitting, needs) and reach.sends_to(fitting, frame)
  require reach.sends_to(pushed, frame) and is_pulled(pushed, pulled, needs, reach)
  require every need in needs {
    not reach.respaces(need.to) or pushed[need.from] + need.frames <= pushed[need.to]
  }

  claim meets(pulled, needs) and reach.sends_to(pulled, frame)

  floor = range_list(0, pushed.size).map(cut => min(pushed[cut], fitting[cut]))

  // Both meet a need that ends on a respaced cut, and they agree on every other cut.
  prove meets(floor, needs)
  prove every need in needs { pulled[need.to] >= floor[need.to] } by {
    pulled_no_further(pushed, pulled, floor, needs, reach, need.to)
  }
}
