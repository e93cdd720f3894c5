// Sending a pose to a new frame, and respacing its in-betweens.
part of sheet

// The layers that a send works on.
pub type Scope = one_layer(Size) | all_layers

pub fn Scope.has(self, index: Int) -> Bool {
  match self {
    :one_layer(chosen) => index == chosen
    :all_layers => true
  }
}

pub data Pin { layer: Name, pose: Text, frame: Frames }

// An anchor that a send would have to move.
pub type Anchored = first_frame | pin(Pin)

// Sends the cut on `start` to `frame`. The cuts up to `end` go with it, unless that's an anchor.
pub data Send { scope: Scope, start: Frames, end: Frames, frame: Int }

pub fn Sheet.send(edit self, send: Send) {
  require send.start <= @length and send.start <= send.end <= @length + 1
  proved require @has_cut(send.scope, send.start)

  claim if succeeds { is_sent(old self, self, send) }
  claim if succeeds { 1 < send.frame <= @length }
  claim if (old self).is_anchored(send) { fails Anchored(_) }
  claim if (old self).can_send(send) { succeeds }

  reach = @reach(send)
  needs = @needs(send.scope)
  prove every other: List<Int> {
    if @is_spacing(other, send) { spacing.would_do(other, needs, reach, send.frame) }
  } by {
    spacing_would_do(self, send, reach, needs, other)
  }

  places = spacing.respace(needs, reach, send.frame, @length + 1)
  proof needs_are_enough(self, send, reach, needs, places)
  @layers = List.filled_by(@layers.size, index => {
    layer = @layers[index]
    if send.scope.has(index) {
      Layer { ..layer, lane: Frozen.of(layer.lane.respaced(places)) }
    } else {
      layer
    }
  })

  proof respacing_sends(old self, self, send, places)
}

// Finds the anchors on either side of `start`, and fails if there's one on it or before `end`.
fn Sheet.reach(self, send: Send) -> Reach {
  proved require send.start <= @length and send.start <= send.end <= @length + 1
  claim fails == @is_anchored(send)
  claim if succeeds { is_reach_of(result, self, send) }

  pins = @pins(send.scope)
  in_the_way = pins.filter(pin => pin.frame == send.start or send.start < pin.frame < send.end)
  if in_the_way.min_by(pin => pin.frame) is some(pin) { fail Anchored.pin(pin) }
  if send.start == 1 { fail Anchored.first_frame }

  frames = pins.map(pin => Int(pin.frame))
  before = frames.filter(frame => frame < send.start).max() else 1
  after = frames.filter(frame => frame > send.start).min() else (@length + 1)
  Reach { before, first: send.start, last: min(send.end, after - 1), after }
}

fn Sheet.pins(self, scope: Scope) -> List<Pin> {
  claim every pin in result { @has_pin(scope, pin.frame) }
  claim every frame in 1..=@length {
    if @has_pin(scope, frame) {
      any pin in result { pin.frame == frame }
    }
  }

  var pins = List<Pin>()
  for index, layer in @layers {
    if not scope.has(index) { continue }
    for hold in layer.lane.holds {
      if hold.is_pinned {
        pins.push(Pin { layer: layer.name, pose: hold.content.pose(), frame: hold.start })
      }
    }
  }

  pins
}

// Each cut has to stay after the one before it, and each cycle needs a whole pass.
fn Sheet.needs(self, scope: Scope) -> List<Need> {
  claim are_needs_of(result, self, scope)

  @order_needs(scope) + @cycle_needs(scope)
}

fn Sheet.order_needs(self, scope: Scope) -> List<Need> {
  claim every need in result {
    need.frames == 1 and @are_neighbors(scope, need.from, need.to)
  }

  claim every cut in 2..@length + 2 {
    if @has_cut(scope, cut) { result.any(need => need.to == cut) }
  }

  is_cut = @find_cuts(scope)
  var needs = List<Need>(), previous = 1
  for cut in 2..@length + 2 {
    invariant 1 <= previous < cut and @has_cut(scope, previous)
    invariant every between in previous + 1..cut { not @has_cut(scope, between) }

    if is_cut[cut] {
      needs.push(Need { from: previous, to: cut, frames: 1 })
      previous = cut
    }
  }

  needs
}

// The result is indexed by frame.
fn Sheet.find_cuts(self, scope: Scope) -> List<Bool> {
  claim result.size == @length + 2
  claim every frame, is_cut in result { is_cut == @has_cut(scope, frame) }

  var is_cut = List.filled_by(@length + 2, frame => frame == 1 or frame == @length + 1)
  for index, layer in @layers {
    if not scope.has(index) { continue }
    for hold in layer.lane.holds {
      is_cut[hold.start] = true
      is_cut[hold.end()] = true
    }
  }

  is_cut
}

fn Sheet.cycle_needs(self, scope: Scope) -> List<Need> {
  claim every need in result { @has_cycle_with(scope, need) }
  claim covers_cycles(result, self, scope)

  var needs = List<Need>()
  for index, layer in @layers {
    if not scope.has(index) { continue }
    for hold in layer.lane.holds {
      if hold.content is :cycle(pass) {
        needs.push(Need { from: hold.start, to: hold.end(), frames: pass.length })
      }
    }
  }

  needs
}
