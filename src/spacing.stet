// Works out where the cuts go when a pose is sent to a new frame. It knows nothing of lanes.
//
// A list of `places` is indexed by frame: the cut that was on frame f goes to `places[f]`.
part spacing_proofs

// The cut on `to` has to stay at least this many frames after the one on `from`.
pub data Need { from: Size, to: Size, frames: Size } where 1 <= frames <= to - from

// The cuts from `first` to `last` are carried along with the pose. The others between the anchors
// `before` and `after` are respaced.
pub data Reach { before: Size, first: Size, last: Size, after: Size }
  where before < first <= last < after

fn Reach.carries(self, cut: Int) -> Bool { @first <= cut <= @last }
fn Reach.respaces(self, cut: Int) -> Bool { @before < cut < @first or @last < cut < @after }

// The pose can only go to the frames from `earliest` to `latest`.
pub data NoRoom { earliest: Int, latest: Int }

pub spec fn meets(places: [Int], needs: [Need]) -> Bool {
  every need in needs {
    need.to < places.size and places[need.from] + need.frames <= places[need.to]
  }
}

// The carried cuts go to `frame` together, and those from the anchors outward stay.
pub spec fn Reach.sends_to(self, places: [Int], frame: Int) -> Bool {
  @before < frame < @after and every cut, place in places {
    if not @respaces(cut) {
      place == if @carries(cut) { cut + frame - @first } else { cut }
    }
  }
}

// No respaced cut goes past an anchor.
pub spec fn Reach.confines(self, places: [Int], needs: [Need]) -> Bool {
  every need in needs {
    need.to < places.size
      and (not @respaces(need.from) or places[need.from] >= @before)
      and (not @respaces(need.to) or places[need.to] <= @after)
  }
}

pub spec fn would_do(places: [Int], needs: [Need], reach: Reach, frame: Int) -> Bool {
  meets(places, needs) and reach.sends_to(places, frame) and reach.confines(places, needs)
}

// Sends the first carried cut to `frame`, and returns the places of the frames up to `end`.
pub fn respace(needs: [Need], reach: Reach, frame: Int, end: Size) -> List<Int> {
  proved require every need in needs { need.to <= end }
  claim if succeeds {
    result.size == end + 1 and meets(result, needs) and reach.sends_to(result, frame)
  }

  // It only fails if no spacing at all would do.
  claim every other: List<Int> {
    if other.size == end + 1 and would_do(other, needs, reach, frame) { succeeds }
  }

  early = packed_early(needs, reach, end)
  late = packed_late(needs, reach, end)
  (earliest, latest) = (earliest_frame(early, needs, reach), latest_frame(late, needs, reach))
  prove every other: List<Int> {
    if other.size == end + 1 and would_do(other, needs, reach, frame) {
      earliest <= frame <= latest
    }
  } by {
    none_is_earlier(early, other, needs, reach, frame)
    none_is_later(late, other, needs, reach, frame)
  }

  if frame < earliest or frame > latest { fail NoRoom { earliest, latest } }

  var places = List.filled_by(end + 1, cut => reach.in_proportion(cut, frame - reach.first))
  push_later(edit places, needs, reach)
  spec pushed = places
  pull_earlier(edit places, needs, reach)
  proof {
    packed_spacing_fits(early, late, needs, reach, frame)
    two_passes_are_enough(
      pushed,
      places,
      packed_spacing(early, late, reach, frame),
      needs,
      reach,
      frame,
    )
  }

  places
}

// Where a cut goes before any room is made, when the carried ones move by this many frames.
fn Reach.in_proportion(self, cut: Int, by: Int) -> Int {
  if cut <= @before or cut >= @after {
    cut
  } else if cut < @first {
    @before + scaled(cut - @before, @first + by - @before, @first - @before)
  } else if cut <= @last {
    cut + by
  } else {
    @last + by + scaled(cut - @last, @after - (@last + by), @after - @last)
  }
}

// Rounds to the nearest frame, and a half to the later one.
fn scaled(frames: Int, new_side: Int, old_side: Int) -> Int {
  (2 * frames * new_side + old_side) / (2 * old_side)
}

// From the first respaced cut to the last, moves each as much later as its needs require.
fn push_later(edit places: List<Int>, needs: [Need], reach: Reach) {
  proved require every need in needs { need.to < places.size }
  claim is_pushed(old places, places, needs, reach)

  in_order = needs.sorted_by(need => need.to)
  for done, need in in_order {
    invariant is_pushed(old places, places, in_order[..done], reach)

    if reach.respaces(need.to) {
      places[need.to] = max(places[need.to], places[need.from] + need.frames)
    }
  }
}

// From the last respaced cut to the first, moves each as much earlier as its needs require.
fn pull_earlier(edit places: List<Int>, needs: [Need], reach: Reach) {
  proved require every need in needs { need.to < places.size }
  claim is_pulled(old places, places, needs, reach)

  in_order = needs.sorted_by(need => -need.from)
  for done, need in in_order {
    invariant is_pulled(old places, places, in_order[..done], reach)

    if reach.respaces(need.from) {
      places[need.from] = min(places[need.from], places[need.to] - need.frames)
    }
  }
}

// Packs the respaced cuts as close to the earlier anchor as their needs allow.
fn packed_early(needs: [Need], reach: Reach, end: Size) -> List<Int> {
  proved require every need in needs { need.to <= end }
  claim result.size == end + 1 and is_packed_early(result, needs, reach)

  var places = reach.heaped_on(reach.before, end)
  push_later(edit places, needs, reach)
  places
}

fn packed_late(needs: [Need], reach: Reach, end: Size) -> List<Int> {
  proved require every need in needs { need.to <= end }
  claim result.size == end + 1 and is_packed_late(result, needs, reach)

  var places = reach.heaped_on(reach.after, end)
  pull_earlier(edit places, needs, reach)
  places
}

// How close the carried cuts can come to those that are packed before them.
fn earliest_frame(packed: [Int], needs: [Need], reach: Reach) -> Int {
  proved require every need in needs { need.to < packed.size }
  claim every frame: Int {
    (frame >= result) == has_room_before(packed, needs, reach, frame)
  }

  var earliest = reach.before + 1
  for need in needs {
    if need.from < reach.first and reach.carries(need.to) {
      earliest = max(earliest, packed[need.from] + need.frames - (need.to - reach.first))
    }
  }

  earliest
}

fn latest_frame(packed: [Int], needs: [Need], reach: Reach) -> Int {
  proved require every need in needs { need.to < packed.size }
  claim every frame: Int {
    (frame <= result) == has_room_after(packed, needs, reach, frame)
  }

  var latest = reach.after - 1
  for need in needs {
    if reach.carries(need.from) and need.to > reach.last {
      latest = min(latest, packed[need.to] - need.frames - (need.from - reach.first))
    }
  }

  latest
}

// Places every respaced cut on one anchor, and leaves the others where they are.
fn Reach.heaped_on(self, anchor: Int, end: Size) -> List<Int> {
  claim result == heap(self, anchor, end + 1)

  List.filled_by(end + 1, cut => if @respaces(cut) { anchor } else { cut })
}
