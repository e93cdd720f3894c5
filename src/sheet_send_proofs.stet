// Why the needs and the reach that a send works from say just what the sheet does.
part of sheet

spec fn is_reach_of(reach: Reach, shot: Sheet, send: Send) -> Bool {
  reach.first == send.start
    and reach.last == min(send.end, reach.after - 1)
    and 1 <= reach.before
    and send.end <= reach.after <= shot.length + 1
    and shot.has_anchor(send.scope, reach.before)
    and shot.has_anchor(send.scope, reach.after)
    and every frame in reach.before + 1..reach.after { not shot.has_anchor(send.scope, frame) }
}

spec fn Sheet.are_neighbors(self, scope: Scope, cut: Int, next: Int) -> Bool {
  1 <= cut < next <= @length + 1
    and @has_cut(scope, cut)
    and @has_cut(scope, next)
    and every between in cut + 1..next { not @has_cut(scope, between) }
}

spec fn is_need_of(need: Need, hold: Hold) -> Bool {
  need.from == hold.start and need.to == hold.end() and need.frames == hold.content.fewest_frames()
}

spec fn Sheet.has_cycle_with(self, scope: Scope, need: Need) -> Bool {
  any index, layer in @layers {
    scope.has(index) and any hold in layer.lane.holds { is_need_of(need, hold) }
  }
}

spec fn covers_cycles(needs: [Need], shot: Sheet, scope: Scope) -> Bool {
  every index, layer in shot.layers {
    every hold in layer.lane.holds {
      if scope.has(index) and hold.content is :cycle(_) {
        any need in needs { is_need_of(need, hold) }
      }
    }
  }
}

spec fn are_needs_of(needs: [Need], shot: Sheet, scope: Scope) -> Bool {
  covers_cycles(needs, shot, scope)
    and (every need in needs {
      1 <= need.from
        and need.to <= shot.length + 1
        and shot.has_cut(scope, need.from)
        and shot.has_cut(scope, need.to)
        and (need.frames == 1 or shot.has_cycle_with(scope, need))
    })
    and every cut in 2..shot.length + 2 {
      if shot.has_cut(scope, cut) {
        any need in needs { need.to == cut and shot.are_neighbors(scope, need.from, cut) }
      }
    }
}

// The needs ask for nothing that a spacing could do without.
proof fn spacing_would_do(shot: Sheet, send: Send, reach: Reach, needs: [Need], places: [Int]) {
  require is_reach_of(reach, shot, send) and are_needs_of(needs, shot, send.scope)
  require shot.has_cut(send.scope, send.start) and shot.is_spacing(places, send)
  claim spacing.would_do(places, needs, reach, send.frame)
}

proof fn needs_are_enough(shot: Sheet, send: Send, reach: Reach, needs: [Need], places: [Int]) {
  require is_reach_of(reach, shot, send) and are_needs_of(needs, shot, send.scope)
  require places.size == shot.length + 2
    and spacing.meets(places, needs)
    and reach.sends_to(places, send.frame)
  claim shot.is_spacing(places, send)

  prove every later in 1..places.size {
    every cut in 1..later {
      if shot.has_cut(send.scope, cut) and shot.has_cut(send.scope, later) {
        places[cut] < places[later]
      }
    }
  }
}

proof fn lane_keeps_its_runs(was: Sheet, index: Int, now: Lane, send: Send, places: [Int]) {
  require was.is_spacing(places, send) and 0 <= index < was.layers.size and send.scope.has(index)
  require lane.is_respaced(was.layers[index].lane.value, now, places)
  claim has_same_runs(was.layers[index].lane.value, now)

  held = was.layers[index].lane.value
  prove held.fits_in(places)
  prove every hold in held.holds { not hold.is_pinned or was.has_anchor(send.scope, hold.start) }
  prove every hold in held.holds {
    was.has_cut(send.scope, hold.start) and was.has_cut(send.scope, hold.end())
  }
}

proof fn respacing_sends(was: Sheet, now: Sheet, send: Send, places: List<Int>) {
  require was.is_spacing(places, send) and is_moved_to(was, now, send.scope, places)
  claim is_sent(was, now, send)

  prove every index, layer in was.layers {
    has_same_runs(layer.lane.value, now.layers[index].lane.value)
  } by {
    if send.scope.has(index) {
      lane_keeps_its_runs(was, index, now.layers[index].lane.value, send, places)
    }
  }
}

// The last cut up to `from` whose place isn't after this frame.
spec fn last_cut(shot: Sheet, places: [Int], frame: Int, from: Int) -> Int {
  require 1 <= from < places.size and places[1] <= frame
  claim 1 <= result <= from and shot.has_cut(:all_layers, result) and places[result] <= frame
  claim every cut in result + 1..=from { not shot.has_cut(:all_layers, cut) or places[cut] > frame }
  decreases from

  if shot.has_cut(:all_layers, from) and places[from] <= frame { return from }
  last_cut(shot, places, frame, from - 1)
}

// The same cuts come up to `frame` before the send as come up to `moved` after it.
spec fn follows_same_cuts(was: Sheet, places: [Int], frame: Int, moved: Int) -> Bool {
  every cut, place in places {
    if was.has_cut(:all_layers, cut) { (cut <= frame) == (place <= moved) }
  }
}

proof fn shows_same_picture(was: Sheet, now: Sheet, places: [Int], frame: Int, moved: Int) {
  require is_moved_to(was, now, :all_layers, places) and not was.has_cycle()
  require follows_same_cuts(was, places, frame, moved)
  claim now.shown_at(moved) == was.shown_at(frame)

  prove every index, layer in was.layers {
    now.layers[index].lane.shown_at(moved) == layer.lane.shown_at(frame)
  } by {
    prove every hold in layer.lane.holds {
      was.has_cut(:all_layers, hold.start) and was.has_cut(:all_layers, hold.end())
    }
  }

  stacks_alike(was.layers, now.layers, frame, moved)
}

proof fn places_keep_pictures(was: Sheet, now: Sheet, send: Send, places: [Int]) {
  require was.is_spacing(places, send) and is_moved_to(was, now, send.scope, places)
  require send.scope is :all_layers and not was.has_cycle()
  claim has_pictures_of(now, was) and has_pictures_of(was, now)

  prove every frame in 1..=was.length {
    any own in 1..=now.length { now.shown_at(own) == was.shown_at(frame) }
  } by {
    cut = last_cut(was, range_list(0, places.size), frame, was.length)
    shows_same_picture(was, now, places, frame, places[cut])
  }

  prove every frame in 1..=now.length {
    any own in 1..=was.length { was.shown_at(own) == now.shown_at(frame) }
  } by {
    shows_same_picture(was, now, places, last_cut(was, places, frame, was.length), frame)
  }
}
