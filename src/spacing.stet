// Works out where the cuts go when a pose is sent to a new frame. It knows nothing of lanes.
//
// A list of `places` is indexed by frame: the cut that was on frame f goes to `places[f]`.

// The cut on `to` has to stay at least this many frames after the one on `from`.
pub data Need { from: Size, to: Size, frames: Size } where 1 <= frames <= to - from

// The cuts from `first` to `last` are carried along with the pose. The others between the anchors
// `before` and `after` are respaced.
pub data Reach { before: Size, first: Size, last: Size, after: Size }
  where before < first <= last < after

fn Reach.carries(self, cut: Int) -> Bool { @first <= cut <= @last }
fn Reach.respaces(self, cut: Int) -> Bool { @before < cut < @first or @last < cut < @after }

// The pose can only go to the frames from `earliest` to `latest`.
pub data NoRoom { earliest: Int, latest: Int }

// Sends the first carried cut to `frame`, and returns the places of the frames up to `end`.
pub fn respace(needs: [Need], reach: Reach, frame: Int, end: Size) -> List<Int> {
  earliest = earliest_frame(needs, reach, end)
  latest = latest_frame(needs, reach, end)
  if frame < earliest or frame > latest { fail NoRoom { earliest, latest } }

  var places = List.filled_by(end + 1, cut => reach.in_proportion(cut, frame - reach.first))
  push_later(edit places, needs, reach)
  pull_earlier(edit places, needs, reach)
  places
}

// Where a cut goes before any room is made, when the carried ones move by this many frames.
fn Reach.in_proportion(self, cut: Int, by: Int) -> Int {
  if cut <= @before or cut >= @after {
    cut
  } else if cut < @first {
    @before + scaled(cut - @before, @first + by - @before, @first - @before)
  } else if cut <= @last {
    cut + by
  } else {
    @last + by + scaled(cut - @last, @after - (@last + by), @after - @last)
  }
}

// Rounds to the nearest frame, and a half to the later one.
fn scaled(frames: Int, new_side: Int, old_side: Int) -> Int {
  (2 * frames * new_side + old_side) / (2 * old_side)
}

// From the first respaced cut to the last, moves each as much later as its needs require.
fn push_later(edit places: List<Int>, needs: [Need], reach: Reach) {
  for need in needs.sorted_by(need => need.to) {
    if reach.respaces(need.to) {
      places[need.to] = max(places[need.to], places[need.from] + need.frames)
    }
  }
}

// From the last respaced cut to the first, moves each as much earlier as its needs require.
fn pull_earlier(edit places: List<Int>, needs: [Need], reach: Reach) {
  for need in needs.sorted_by(need => -need.from) {
    if reach.respaces(need.from) {
      places[need.from] = min(places[need.from], places[need.to] - need.frames)
    }
  }
}

// Packs the respaced cuts against the earlier anchor, and sees how close the carried ones can come.
fn earliest_frame(needs: [Need], reach: Reach, end: Size) -> Int {
  var packed = reach.heaped_on(reach.before, end)
  push_later(edit packed, needs, reach)

  var earliest = reach.before + 1
  for need in needs {
    if need.from < reach.first and reach.carries(need.to) {
      earliest = max(earliest, packed[need.from] + need.frames - (need.to - reach.first))
    }
  }

  earliest
}

// The same, against the later anchor.
fn latest_frame(needs: [Need], reach: Reach, end: Size) -> Int {
  var packed = reach.heaped_on(reach.after, end)
  pull_earlier(edit packed, needs, reach)

  var latest = reach.after - 1
  for need in needs {
    if reach.carries(need.from) and need.to > reach.last {
      latest = min(latest, packed[need.to] - need.frames - (need.from - reach.first))
    }
  }

  latest
}

// Places every respaced cut on one anchor, and leaves the others where they are.
fn Reach.heaped_on(self, anchor: Int, end: Size) -> List<Int> {
  List.filled_by(end + 1, cut => if @respaces(cut) { anchor } else { cut })
}
