// Sending a pose to a new frame, and respacing its in-betweens.
part of sheet

// The layers that a send works on.
pub type Scope = one_layer(Size) | all_layers

pub fn Scope.has(self, index: Int) -> Bool {
  match self {
    :one_layer(chosen) => index == chosen
    :all_layers => true
  }
}

// An anchor that a send would have to move.
pub type Anchored = first_frame | pin(layer: Name, hold: Hold)

// Sends the cut on `start` to `frame`. The cuts up to `end` go with it, unless that's an anchor.
pub fn Sheet.send(edit self, scope: Scope, start: Frames, end: Frames, frame: Int) {
  require start <= @length and start <= end <= @length + 1

  reach = @reach(scope, start, end)
  places = spacing.respace(@needs(scope), reach, frame, @length + 1)
  @layers = List.filled_by(@layers.size, index => {
    if scope.has(index) { @layers[index].respaced(places) } else { @layers[index] }
  })
}

fn Layer.respaced(self, places: [Int]) -> Layer {
  Layer { ..self, lane: Frozen.of(@lane.respaced(places)) }
}

// Finds the anchors on either side of `start`, and fails if there's one on it or before `end`.
fn Sheet.reach(self, scope: Scope, start: Frames, end: Frames) -> Reach {
  var before = 1, after = @length + 1, next_pin: Anchored? = none
  for index, layer in @layers {
    if not scope.has(index) { continue }
    for hold in layer.lane.holds {
      if not hold.is_pinned { continue }
      if hold.start < start {
        before = max(before, hold.start)
      } else if hold.start < after {
        (after, next_pin) = (hold.start, Anchored.pin(layer.name, hold))
      }
    }
  }

  if next_pin is some(pin) and (after == start or after < end) { fail pin }
  if start == 1 { fail Anchored.first_frame }
  Reach { before, first: start, last: min(end, after - 1), after }
}

// Each cut has to stay after the one before it, and each cycle needs a whole pass.
fn Sheet.needs(self, scope: Scope) -> List<Need> {
  var needs = List<Need>(), is_cut = List.filled(@length + 2, false)
  for index, layer in @layers {
    if not scope.has(index) { continue }
    for hold in layer.lane.holds {
      is_cut[hold.start] = true
      is_cut[hold.end()] = true
      if hold.content is :cycle(pass) {
        needs.push(Need { from: hold.start, to: hold.end(), frames: pass.length })
      }
    }
  }

  var previous = 1
  for cut in 2..@length + 2 {
    if is_cut[cut] or cut == @length + 1 {
      needs.push(Need { from: previous, to: cut, frames: 1 })
      previous = cut
    }
  }

  needs
}
