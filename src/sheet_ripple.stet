// Adding a frame to the middle of a shot, or taking one out.
part of sheet

pub type RippleRefusal = length(LengthRefusal) | on_layer(layer: Name, reason: lane.Refusal)

// Adds a frame at this one, for 1, or takes this one out, for -1, if every lane allows it.
pub fn Sheet.ripple(edit self, frame: Frames, by: lane.Nudge) {
  require frame <= @length

  claim succeeds == (old self).can_ripple(frame, by)
  claim if succeeds { is_rippled(old self, self, frame, by) }

  // No drawing is lost, and no pinned pose moves.
  claim @layers.size == old @layers.size
  claim every i in 0..@layers.size {
    keeps_pins((old @layers)[i].lane.value, @layers[i].lane.value)
      and is_retiming((old @layers)[i].lane.holds, @layers[i].lane.holds)
  }

  length = allowed_length(@length + by) catch reason { fail RippleRefusal.length(reason) }
  @layers = @layers.map(layer => {
    changed = layer.lane.rippled(frame, by) catch reason {
      fail RippleRefusal.on_layer(layer.name, reason)
    }

    Layer { ..layer, lane: Frozen.of(changed) }
  })

  @length = length
}
