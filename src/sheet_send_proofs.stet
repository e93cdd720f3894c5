// Why the needs and the reach that a send works from say just what the sheet does.
part of sheet

spec fn is_reach_of(reach: Reach, shot: Sheet, send: Send) -> Bool {
  reach.first == send.start
    and reach.last == min(send.end, reach.after - 1)
    and 1 <= reach.before
    and send.end <= reach.after <= shot.length + 1
    and shot.has_anchor(send.scope, reach.before)
    and shot.has_anchor(send.scope, reach.after)
    and every frame in reach.before + 1..reach.after { not shot.has_anchor(send.scope, frame) }
}

spec fn Sheet.are_neighbors(self, scope: Scope, cut: Int, next: Int) -> Bool {
  1 <= cut < next <= @length + 1
    and @has_cut(scope, cut)
    and @has_cut(scope, next)
    and every between in cut + 1..next { not @has_cut(scope, between) }
}

spec fn is_need_of(need: Need, hold: Hold) -> Bool {
  need.from == hold.start and need.to == hold.end() and need.frames == hold.content.fewest_frames()
}

spec fn Sheet.has_cycle_with(self, scope: Scope, need: Need) -> Bool {
  any index, layer in @layers {
    scope.has(index) and any hold in layer.lane.holds { is_need_of(need, hold) }
  }
}

spec fn covers_cycles(needs: [Need], shot: Sheet, scope: Scope) -> Bool {
  every index, layer in shot.layers {
    every hold in layer.lane.holds {
      if scope.has(index) and hold.content is :cycle(_) {
        any need in needs { is_need_of(need, hold) }
      }
    }
  }
}

spec fn are_needs_of(needs: [Need], shot: Sheet, scope: Scope) -> Bool {
  covers_cycles(needs, shot, scope)
    and (every need in needs {
      1 <= need.from
        and need.to <= shot.length + 1
        and shot.has_cut(scope, need.from)
        and shot.has_cut(scope, need.to)
        and (need.frames == 1 or shot.has_cycle_with(scope, need))
    })
    and every cut in 2..shot.length + 2 {
      if shot.has_cut(scope, cut) {
        any need in needs { need.to == cut and shot.are_neighbors(scope, need.from, cut) }
      }
    }
}

// The needs ask for nothing that a spacing could do without.
proof fn spacing_would_do(shot: Sheet, send: Send, reach: Reach, needs: [Need], places: [Int]) {
  require is_reach_of(reach, shot, send) and are_needs_of(needs, shot, send.scope)
  require shot.has_cut(send.scope, send.start) and shot.is_spacing(places, send)
  claim spacing.would_do(places, needs, reach, send.frame)
}

proof fn cuts_stay_in_order(
  shot: Sheet,
  scope: Scope,
  needs: [Need],
  places: [Int],
  cut: Int,
  later: Int,
) {
  require are_needs_of(needs, shot, scope) and spacing.meets(places, needs)
  require 1 <= cut < later < places.size and places.size == shot.length + 2
  require shot.has_cut(scope, cut) and shot.has_cut(scope, later)
  claim places[cut] < places[later]
  decreases later

  if needs.first_where(need => need.to == later and shot.are_neighbors(scope, need.from, later))
        is some(step)
      and step.from > cut {
    cuts_stay_in_order(shot, scope, needs, places, cut, step.from)
  }
}

proof fn needs_are_enough(shot: Sheet, send: Send, reach: Reach, needs: [Need], places: [Int]) {
  require is_reach_of(reach, shot, send) and are_needs_of(needs, shot, send.scope)
  require places.size == shot.length + 2
    and spacing.meets(places, needs)
    and reach.sends_to(places, send.frame)
  claim shot.is_spacing(places, send)

  prove every later in 1..places.size {
    every cut in 1..later {
      if shot.has_cut(send.scope, cut) and shot.has_cut(send.scope, later) {
        places[cut] < places[later]
      }
    }
  } by {
    cuts_stay_in_order(shot, send.scope, needs, places, cut, later)
  }
}

proof fn lane_keeps_its_runs(was: Sheet, index: Int, now: Lane, send: Send, places: [Int]) {
  require was.is_spacing(places, send) and 0 <= index < was.layers.size and send.scope.has(index)
  require lane.is_respaced(was.layers[index].lane.value, now, places)
  claim has_same_runs(was.layers[index].lane.value, now)

  held = was.layers[index].lane.value
  prove held.fits_in(places)
  prove every hold in held.holds { not hold.is_pinned or was.has_anchor(send.scope, hold.start) }
  prove every hold in held.holds { not hold.is_pinned or places[hold.start] == hold.start }
  prove every hold in held.holds {
    was.has_cut(send.scope, hold.start) and was.has_cut(send.scope, hold.end())
  }

  prove is_retiming(held.holds, now.holds)
  prove keeps_pins(held, now)
}

proof fn respacing_sends(was: Sheet, now: Sheet, send: Send, places: List<Int>) {
  require was.is_spacing(places, send) and is_moved_to(was, now, send.scope, places)
  claim is_sent(was, now, send)

  prove every index, layer in was.layers {
    has_same_runs(layer.lane.value, now.layers[index].lane.value)
  } by {
    if send.scope.has(index) {
      lane_keeps_its_runs(was, index, now.layers[index].lane.value, send, places)
    }
  }
}
