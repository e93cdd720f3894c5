// A lane's rules: what its frames show, that its pins stay, and what each move has to leave in it.
part of lane

// What a frame shows, by the plainest reading of the holds. It shares no code with `drawing_at`.
pub spec fn Lane.shown_at(self, frame: Int) -> Text? {
  hold = @holds[try @holds.find_where(hold => hold.covers(frame))]
  match hold.content {
    :drawing(name) => name
    :cycle(pass) => pass.shown_at((frame - hold.start) % pass.length + 1)
  }
}

spec fn Hold.covers(self, frame: Int) -> Bool { @start <= frame < @start + @frames }

// Whether a drawing is in this lane, or in one of its cycles.
pub spec fn Lane.has_drawing(self, name: Text) -> Bool {
  any hold in @holds {
    match hold.content {
      :drawing(held) => held == name
      :cycle(pass) => pass.has_drawing(name)
    }
  }
}

// Every drawing in a lane is seen in some frame, however deep in cycles it is.
pub proof fn every_drawing_is_seen(lane: Lane, name: Text) {
  require lane.has_drawing(name)
  claim any frame in 1..=lane.length { lane.drawing_at(frame) == some(name) }

  prove lane.drawing_at(first_frame_of(lane, name)) == some(name)
}

// No frame shows a drawing that isn't counted as the lane's.
pub proof fn every_frame_is_counted(lane: Lane, frame: Int, name: Text) {
  require lane.drawing_at(frame) == some(name)
  claim lane.has_drawing(name)

  if lane.find_hold(frame) is some(i) and lane.holds[i].content is :cycle(pass) {
    every_frame_is_counted(pass, lane.holds[i].frame_in(pass, frame), name)
  }
}

pub spec fn keeps_pins(was: Lane, now: Lane) -> Bool {
  every hold in was.holds {
    if hold.is_pinned { now.has_pin_of(hold) }
  }
}

// Whether this hold's pose is pinned here, to the frame on which the hold starts.
pub spec fn Lane.has_pin_of(self, hold: Hold) -> Bool {
  any kept in @holds {
    kept.is_pinned and kept.start == hold.start and kept.content.pose() == hold.content.pose()
  }
}

// Whether this move is one that takes the pin off this hold.
pub spec fn Move.unpins(self, hold: Hold) -> Bool {
  self is :toggle_pin(frame) and hold.covers(frame)
}

// Wherever a hold's pin is kept, its first frame shows the drawing that it did before.
pub proof fn kept_pin_is_on_time(was: Lane, now: Lane, index: Size) {
  require index < was.holds.size and now.has_pin_of(was.holds[index])
  claim now.drawing_at(was.holds[index].start) == was.drawing_at(was.holds[index].start)

  if now.holds.find_where(kept => kept.start == was.holds[index].start) is some(kept) {
    opens_on_its_pose(now, kept)
  }
}

pub spec fn is_outcome(was: Lane, now: Lane, move: Move) -> Bool {
  match move {
    :expose(frame, drawing) => is_exposed(was, now, frame, drawing)
    :clear(frame) => is_cleared(was, now, frame)
    :shift(_, _, _) | :resize(_, _) | :fill(_) => is_retiming(was.holds, now.holds)
    :toggle_pin(frame) => is_toggled(was, now, frame)
    :nest(_, to) => any cycle in now.holds { repeats_first_pass(was, now, cycle, to) }
    :unnest(frame) => any cycle in was.holds {
      cycle.covers(frame) and keeps_first_pass(was, now, cycle)
    }
  }
}

// A hold can be cut at any frame but a pinned one, or one inside a cycle's first pass.
spec fn can_cut(lane: Lane, frame: Int) -> Bool {
  every hold in lane.holds {
    if hold.covers(frame) {
      if hold.start == frame {
        not hold.is_pinned
      } else {
        frame - hold.start >= hold.content.fewest_frames()
      }
    }
  }
}

// Apart from a hold that starts on this frame, the two lanes have the same holds. The only change
// is that one which ran through the frame now stops before it.
spec fn keeps_other_holds(was: Lane, now: Lane, frame: Int) -> Bool {
  (every hold in was.holds {
    hold.start == frame or any kept in now.holds { is_kept(hold, kept, frame) }
  })
    and every kept in now.holds {
      kept.start == frame or any hold in was.holds { is_kept(hold, kept, frame) }
    }
}

spec fn is_kept(hold: Hold, kept: Hold, frame: Int) -> Bool {
  kept.start == hold.start
    and kept.content == hold.content
    and kept.is_pinned == hold.is_pinned
    and kept.frames == if hold.covers(frame) { frame - hold.start } else { hold.frames }
}

spec fn is_cleared(was: Lane, now: Lane, frame: Int) -> Bool {
  keeps_other_holds(was, now, frame) and every hold in now.holds { not hold.covers(frame) }
}

spec fn is_exposed(was: Lane, now: Lane, frame: Int, drawing: Text) -> Bool {
  keeps_other_holds(was, now, frame) and any hold in now.holds {
    hold.start == frame
      and hold.content is :drawing(name)
      and name == drawing
      and not hold.is_pinned
      and is_span_end(was, frame, hold.end())
  }
}

// Whether `end` is the frame after the hold or the blank that `frame` is part of.
spec fn is_span_end(lane: Lane, frame: Int, end: Int) -> Bool {
  if lane.holds.first_where(hold => hold.end() > frame) is some(hold) {
    end == if hold.start <= frame { hold.end() } else { hold.start }
  } else {
    end == lane.length + 1
  }
}

// The hold on this frame gains or loses its pin. Nothing else changes, so the other pins stay.
spec fn is_toggled(was: Lane, now: Lane, frame: Int) -> Bool {
  now.holds.size == was.holds.size
    and was.holds.any(hold => hold.covers(frame))
    and every i, hold in was.holds {
      now.holds[i] == Hold { ..hold, is_pinned: hold.is_pinned != hold.covers(frame) }
    }
}

// This new cycle's first pass ends on the frame `to`. Up to there, and after the cycle, each frame
// shows what it did. The frames between repeat that pass.
spec fn repeats_first_pass(was: Lane, now: Lane, cycle: Hold, to: Int) -> Bool {
  cycle.content is :cycle(pass)
    and cycle.start + pass.length == to + 1
    and every frame in 1..=was.length {
      now.shown_at(frame)
        == if to < frame < cycle.end() {
          was.shown_at(cycle.start + (frame - cycle.start) % pass.length)
        } else {
          was.shown_at(frame)
        }
    }
}

// The frames of this cycle's repeats are now blank, and every other frame shows what it did.
spec fn keeps_first_pass(was: Lane, now: Lane, cycle: Hold) -> Bool {
  cycle.content is :cycle(pass) and every frame in 1..=was.length {
    if cycle.start + pass.length <= frame < cycle.end() {
      now.shown_at(frame) is none
    } else {
      now.shown_at(frame) == was.shown_at(frame)
    }
  }
}

// Whether `placed` has the holds of a pass that begins on the frame `start`. Each lasts as long,
// unless it runs on after the pass has ended.
spec fn is_placed(pass: Lane, start: Int, placed: [Hold]) -> Bool {
  placed.size == pass.holds.size and every i, hold in pass.holds {
    placed[i].content == hold.content
      and placed[i].start == hold.start + start - 1
      and min(placed[i].end(), start + pass.length) == hold.end() + start - 1
  }
}

// The same drawings in the same order, with every pinned pose on its frame.
pub spec fn is_retiming(was: [Hold], now: [Hold]) -> Bool {
  now.size == was.size and every i in 0..was.size {
    now[i].content == was[i].content
      and now[i].is_pinned == was[i].is_pinned
      and (not was[i].is_pinned or now[i].start == was[i].start)
  }
}

// Each hold comes up on the frame that it did, whether or not it's pinned.
pub spec fn keeps_starts(was: [Hold], now: [Hold]) -> Bool {
  now.size == was.size and every i in 0..was.size { now[i].start == was[i].start }
}

// No pinned pose comes after this frame, and the hold on it would still have the frames it needs.
pub spec fn Lane.can_ripple(self, frame: Int, by: Nudge) -> Bool {
  every hold in @holds {
    not (hold.is_pinned and hold.start > frame)
      and if hold.covers(frame) { hold.frames + by >= hold.content.fewest_frames() }
  }
}

// Only the hold on this frame changes its length, and only those after it move.
pub spec fn is_rippled(was: Lane, now: Lane, frame: Int, by: Nudge) -> Bool {
  now.length == was.length + by
    and now.holds.size == was.holds.size
    and every i, hold in was.holds {
      now.holds[i].start == hold.start + (if hold.start > frame { by } else { 0 })
        and now.holds[i].frames == hold.frames + (if hold.covers(frame) { by } else { 0 })
        and now.holds[i].content == hold.content
        and now.holds[i].is_pinned == hold.is_pinned
    }
}

// Whether a hold starts on this frame or ends before it, or the lane does.
pub spec fn Lane.has_cut(self, frame: Int) -> Bool {
  frame == 1
    or frame == @length + 1
    or any hold in @holds { hold.start == frame or hold.end() == frame }
}

// With the cut on each frame f at `places[f]`, each drawing has a frame and each cycle a whole
// pass.
pub spec fn Lane.fits_in(self, places: [Int]) -> Bool {
  places.size == @length + 2
    and places[1] == 1
    and places[@length + 1] == @length + 1
    and every hold in @holds {
      places[hold.end()] - places[hold.start] >= hold.content.fewest_frames()
    }
}

pub spec fn is_respaced(was: Lane, now: Lane, places: [Int]) -> Bool {
  places.size == was.length + 2
    and now.length == was.length
    and now.holds.size == was.holds.size
    and every i, hold in was.holds {
      now.holds[i].start == places[hold.start]
        and now.holds[i].end() == places[hold.end()]
        and now.holds[i].content == hold.content
        and now.holds[i].is_pinned == hold.is_pinned
    }
}
