// What each move has to leave in the lane, for the claims here and in the layers above.
part of lane

pub spec fn is_outcome(was: Lane, now: Lane, move: Move) -> Bool {
  match move {
    :expose(frame, drawing) => is_exposed(was, now, frame, drawing)
    :clear(frame) => is_cleared(was, now, frame)
    :shift(_, _, _) | :resize(_, _) | :fill(_) => is_retiming(was.holds, now.holds)
    :toggle_pin(frame) => is_toggled(was, now, frame)
    :nest(_, to) => any cycle in now.holds { repeats_first_pass(was, now, cycle, to) }
    :unnest(frame) => any cycle in was.holds {
      cycle.covers(frame) and keeps_first_pass(was, now, cycle)
    }
  }
}

spec fn Hold.covers(self, frame: Int) -> Bool { @start <= frame < @start + @frames }

// A hold can be cut at any frame but a pinned one, or one inside a cycle's first pass.
spec fn can_cut(lane: Lane, frame: Int) -> Bool {
  every hold in lane.holds {
    if hold.covers(frame) {
      if hold.start == frame {
        not hold.is_pinned
      } else {
        frame - hold.start >= hold.content.fewest_frames()
      }
    }
  }
}

// Apart from a hold that starts on this frame, the two lanes have the same holds. The only change
// is that one which ran through the frame now stops before it.
spec fn keeps_other_holds(was: Lane, now: Lane, frame: Int) -> Bool {
  (every hold in was.holds {
    hold.start == frame or any kept in now.holds { is_kept(hold, kept, frame) }
  })
    and every kept in now.holds {
      kept.start == frame or any hold in was.holds { is_kept(hold, kept, frame) }
    }
}

spec fn is_kept(hold: Hold, kept: Hold, frame: Int) -> Bool {
  kept.start == hold.start
    and kept.content == hold.content
    and kept.is_pinned == hold.is_pinned
    and kept.frames == if hold.covers(frame) { frame - hold.start } else { hold.frames }
}

spec fn is_cleared(was: Lane, now: Lane, frame: Int) -> Bool {
  keeps_other_holds(was, now, frame) and every hold in now.holds { not hold.covers(frame) }
}

spec fn is_exposed(was: Lane, now: Lane, frame: Int, drawing: Text) -> Bool {
  keeps_other_holds(was, now, frame) and any hold in now.holds {
    hold.start == frame
      and hold.content is :drawing(name)
      and name == drawing
      and not hold.is_pinned
      and is_span_end(was, frame, hold.end())
  }
}

// Whether `end` is the frame after the hold or the blank that `frame` is part of.
spec fn is_span_end(lane: Lane, frame: Int, end: Int) -> Bool {
  if lane.holds.first_where(hold => hold.end() > frame) is some(hold) {
    end == if hold.start <= frame { hold.end() } else { hold.start }
  } else {
    end == lane.length + 1
  }
}

// The hold on this frame gains or loses its pin. Nothing else changes, so the other pins stay.
spec fn is_toggled(was: Lane, now: Lane, frame: Int) -> Bool {
  now.holds.size == was.holds.size
    and was.holds.any(hold => hold.covers(frame))
    and every i, hold in was.holds {
      now.holds[i] == Hold { ..hold, is_pinned: hold.is_pinned != hold.covers(frame) }
    }
}

// Whether this move is one that takes the pin off this hold.
pub spec fn Move.unpins(self, hold: Hold) -> Bool {
  self is :toggle_pin(frame) and hold.covers(frame)
}

// This new cycle's first pass ends on the frame `to`. Up to there, and after the cycle, each frame
// shows what it did. The frames between repeat that pass.
spec fn repeats_first_pass(was: Lane, now: Lane, cycle: Hold, to: Int) -> Bool {
  cycle.content is :cycle(pass)
    and cycle.start + pass.length == to + 1
    and every frame in 1..=was.length {
      now.shown_at(frame)
        == if to < frame < cycle.end() {
          was.shown_at(cycle.start + (frame - cycle.start) % pass.length)
        } else {
          was.shown_at(frame)
        }
    }
}

// The frames of this cycle's repeats are now blank, and every other frame shows what it did.
spec fn keeps_first_pass(was: Lane, now: Lane, cycle: Hold) -> Bool {
  cycle.content is :cycle(pass) and every frame in 1..=was.length {
    if cycle.start + pass.length <= frame < cycle.end() {
      now.shown_at(frame) is none
    } else {
      now.shown_at(frame) == was.shown_at(frame)
    }
  }
}
