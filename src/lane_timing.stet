// Moves that change when drawings come up, and how long they stay.
part of lane

// One frame earlier or later.
pub type Nudge = Int where it == -1 or it == 1

// Every change to a hold's timing is judged here.
fn Hold.retimed(self, start: Int, end: Int, length: Frames) -> Hold {
  if @is_pinned and start != @start { fail Refusal.pinned(self) }
  if end - start < @content.fewest_frames() { fail Refusal.squeezed(self) }
  if start < 1 or end > length + 1 { fail Refusal.outside_shot }
  Hold { ..self, start, frames: end - start }
}

// Drops the hold's frames from `end` on.
fn Hold.cut_at(edit self, end: Int) { @frames = @retimed(@start, end, @end() - 1).frames }

// Whether the hold after this one follows it with no blank between them.
fn Lane.touches_next(self, index: Int) -> Bool {
  0 <= index < @holds.size - 1 and @holds[index].end() == @holds[index + 1].start
}

// Whether this hold ends on a pinned pose or with the shot, neither of which can move.
fn Lane.has_fixed_end(self, index: Size) -> Bool {
  @holds[index].end() == @length + 1 or (@touches_next(index) and @holds[index + 1].is_pinned)
}

// Moves the holds from `first` to `last` along the lane. The holds that touch them stretch or
// shrink. If their end can't move, the last of them does that itself.
pub fn Lane.shift(edit self, first: Size, last: Size, by: Nudge) {
  require first <= last < @holds.size

  claim is_retiming(old @holds, @holds)
  claim if succeeds {
    every i in first..=last { @holds[i].start == (old @holds)[i].start + by }
  }

  claim if succeeds {
    every i in first..last { @holds[i].frames == (old @holds)[i].frames }
  }

  claim every i in 0..@holds.size { first - 1 <= i <= last + 1 or @holds[i] == (old @holds)[i] }

  for hold in @holds[first..=last] { hold.refuse_if_pinned() }

  var holds = copy @holds
  for i in first..last {
    invariant every j in 0..holds.size {
      holds[j]
        == if first <= j < i {
          Hold { ..@holds[j], start: @holds[j].start + by }
        } else {
          @holds[j]
        }
    }

    holds[i] = @holds[i].retimed(@holds[i].start + by, @holds[i].end() + by, @length)
  }

  tail = @holds[last]
  end = if @has_fixed_end(last) { tail.end() } else { tail.end() + by }
  holds[last] = tail.retimed(tail.start + by, end, @length)
  if @touches_next(last) {
    next = @holds[last + 1]
    holds[last + 1] = next.retimed(end, next.end(), @length)
  }

  if @touches_next(first - 1) {
    previous = @holds[first - 1]
    holds[first - 1] = previous.retimed(previous.start, previous.end() + by, @length)
  }

  @holds = holds
}

// Moves the end of a hold, and with it the start of a hold that touches it. A pinned pose doesn't
// come early to meet a hold that's shortened, so that leaves a blank.
pub fn Lane.resize(edit self, index: Size, by: Nudge) {
  require index < @holds.size

  claim is_retiming(old @holds, @holds)
  claim if succeeds { @holds[index].frames == (old @holds)[index].frames + by }
  claim every i in 0..@holds.size { index <= i <= index + 1 or @holds[i] == (old @holds)[i] }

  hold = @holds[index]
  resized = hold.retimed(hold.start, hold.end() + by, @length)
  if @touches_next(index) and (by > 0 or not @holds[index + 1].is_pinned) {
    @holds[index + 1] = @holds[index + 1].retimed(resized.end(), @holds[index + 1].end(), @length)
  }

  @holds[index] = resized
}

// Stretches a hold over the blank that follows it.
pub fn Lane.fill(edit self, index: Size) {
  require index < @holds.size

  claim is_retiming(old @holds, @holds) and keeps_starts(old @holds, @holds)
  claim @holds[index].end() == @start_of(index + 1)
  claim every i in 0..@holds.size { i == index or @holds[i] == (old @holds)[i] }

  @holds[index].frames = @start_of(index + 1) - @holds[index].start
}

// Changes the length of the lane. A hold that lasted to the old end lasts to the new one.
pub fn Lane.set_length(edit self, length: Frames) {
  claim is_retiming(old @holds, @holds) and keeps_starts(old @holds, @holds)
  claim if succeeds { @length == length }
  claim if length >= old @length { succeeds }

  if @holds.last() is some(last) and last.end() > min(@length, length) {
    @holds[@holds.size - 1].frames = last.retimed(last.start, length + 1, length).frames
  }

  @length = length
}

// Makes the hold or the blank on this frame a frame longer or shorter, and the lane with it.
// Whatever follows moves with its end.
pub fn Lane.rippled(self, frame: Frames, by: Nudge) -> Lane {
  require frame <= @length and @length + by >= 1

  claim succeeds == @can_ripple(frame, by)
  claim if succeeds { is_rippled(self, result, frame, by) }
  claim if succeeds {
    is_retiming(@holds, result.holds) and keeps_pins(self, result)
  }

  length = @length + by
  holds = @holds.map(hold => {
    start = if hold.start > frame { hold.start + by } else { hold.start }
    end = if hold.end() > frame { hold.end() + by } else { hold.end() }
    hold.retimed(start, end, length)
  })

  Lane { length, holds }
}

// Moves whatever starts or ends on each frame f to `places[f]`.
pub fn Lane.respaced(self, places: [Int]) -> Lane {
  proved require @fits_in(places)
  proved require every later in 1..places.size {
    every cut in 1..later {
      if @has_cut(cut) and @has_cut(later) { places[cut] < places[later] }
    }
  }

  claim is_respaced(self, result, places)

  holds = @holds.map(hold => {
    Hold { ..hold, start: places[hold.start], frames: places[hold.end()] - places[hold.start] }
  })

  Lane { length: @length, holds }
}
