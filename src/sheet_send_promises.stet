// What sending a pose has to leave on the sheet, and when it has to be allowed.
part of sheet

// The frame after the shot's last counts as a cut here.
pub spec fn Sheet.has_cut(self, scope: Scope, frame: Int) -> Bool {
  frame == 1
    or frame == @length + 1
    or any index, layer in @layers { scope.has(index) and layer.lane.has_cut(frame) }
}

spec fn Sheet.has_anchor(self, scope: Scope, frame: Int) -> Bool {
  frame == 1 or frame == @length + 1 or @has_pin(scope, frame)
}

spec fn Sheet.has_pin(self, scope: Scope, frame: Int) -> Bool {
  any index, layer in @layers {
    scope.has(index) and any hold in layer.lane.holds { hold.is_pinned and hold.start == frame }
  }
}

spec fn Sheet.is_anchored(self, send: Send) -> Bool {
  any frame in send.start..max(send.end, send.start + 1) { @has_anchor(send.scope, frame) }
}

// A cut stays if it's on an anchor or beyond one. Any other from `start` to `end` goes with the
// pose.
spec fn Sheet.may_move(self, send: Send, cut: Int, place: Int) -> Bool {
  if any anchor in min(cut, send.start)..=max(cut, send.start) { @has_anchor(send.scope, anchor) } {
    place == cut
  } else {
    not (send.start <= cut <= send.end) or place == cut + send.frame - send.start
  }
}

// Whether it would fit to move the cut on each frame f to `places[f]`, evenly spaced or not.
spec fn Sheet.is_spacing(self, places: [Int], send: Send) -> Bool {
  places.size == @length + 2
    and (every index, layer in @layers { not send.scope.has(index) or layer.lane.fits_in(places) })
    and (every cut, place in places { @may_move(send, cut, place) })
    and every later in 1..places.size {
      every cut in 1..later {
        if @has_cut(send.scope, cut) and @has_cut(send.scope, later) { places[cut] < places[later] }
      }
    }
}

pub spec fn Sheet.can_send(self, send: Send) -> Bool {
  not @is_anchored(send) and any places: List<Int> { @is_spacing(places, send) }
}

pub spec fn is_sent(was: Sheet, now: Sheet, send: Send) -> Bool {
  keeps_holds_and_blanks(was, now) and any places: List<Int> {
    was.is_spacing(places, send) and is_moved_to(was, now, send.scope, places)
  }
}

// The layers that are worked on all follow the same places, which is what keeps them in step.
spec fn is_moved_to(was: Sheet, now: Sheet, scope: Scope, places: [Int]) -> Bool {
  now.layers.size == was.layers.size and every index, layer in was.layers {
    now.layers[index].name == layer.name
      and if scope.has(index) {
        lane.is_respaced(layer.lane.value, now.layers[index].lane.value, places)
      } else {
        now.layers[index] == layer
      }
  }
}

// Every layer has the same holds and blanks in the same order, with each pinned pose on its frame.
pub spec fn keeps_holds_and_blanks(was: Sheet, now: Sheet) -> Bool {
  now.layers.size == was.layers.size and every index, layer in was.layers {
    has_same_runs(layer.lane.value, now.layers[index].lane.value)
  }
}

spec fn has_same_runs(was: Lane, now: Lane) -> Bool {
  is_retiming(was.holds, now.holds)
    and keeps_pins(was, now)
    and every i in 0..=was.holds.size { has_blank_before(now, i) == has_blank_before(was, i) }
}

// Past the last hold, this asks whether the lane ends with a blank.
spec fn has_blank_before(held: Lane, index: Int) -> Bool {
  (held.holds.get(index - 1)?.end() else 1)
    < if held.holds.get(index) is some(hold) { hold.start } else { held.length + 1 }
}

// Holds that started together still do, and one that started before another still does.
pub proof fn sending_keeps_step(was: Sheet, now: Sheet, send: Send, one: Size, other: Size) {
  require is_sent(was, now, send) and one < was.layers.size and other < was.layers.size
  require send.scope.has(one) and send.scope.has(other)
  claim every i, hold in was.layers[one].lane.holds {
    every j, beside in was.layers[other].lane.holds {
      (now.layers[one].lane.holds[i].start - now.layers[other].lane.holds[j].start).sign()
        == (hold.start - beside.start).sign()
    }
  }
}

// After a send on all the layers, a shot without cycles needs exactly the same pictures.
pub proof fn sending_all_keeps_pictures(was: Sheet, now: Sheet, send: Send) {
  require is_sent(was, now, send) and send.scope is :all_layers and not was.has_cycle()
  claim has_pictures_of(now, was) and has_pictures_of(was, now)

  prove every places: List<Int> {
    if was.is_spacing(places, send) and is_moved_to(was, now, send.scope, places) {
      has_pictures_of(now, was) and has_pictures_of(was, now)
    }
  } by {
    places_keep_pictures(was, now, send, places)
  }
}
