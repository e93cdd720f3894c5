// An exposure sheet: the layers of one shot, each with its lane.
part sheet_promises, sheet_proofs
part sheet_ripple, sheet_ripple_promises, sheet_ripple_proofs
part sheet_send, sheet_send_promises, sheet_send_proofs

import json { Json }
import ./lane { Frames, Hold, Lane, Move, Name, is_outcome, is_retiming, keeps_pins, keeps_starts }
import ./spacing { Need, Reach }

// The longest shot is an hour, which bounds how long it can take to count the pictures. This isn't
// a rule of the type, since older versions saved longer sheets. Those are refused as they're
// opened.
pub const max_length = 86_400

// Lanes are shared, so a copy of a sheet is cheap however many holds it has.
pub data Layer { name: Name, lane: Frozen<Lane> }

// The first layer is in front.
pub type Sheet { pub readonly length: Frames, pub readonly layers: List<Layer> }
  claim @layers.size >= 1

  // Every lane is as long as the shot.
  claim every layer in @layers { layer.lane.length == @length }

  // A change that's refused changes nothing.
  claim every method {
    if fails { self == old self }
  }

pub Sheet is Json { is_saved = true }

pub type LayerRefusal = only_layer | already_in_front | already_at_back

// A shot with one blank layer.
pub fn Sheet.new(length: Frames, name: Name) -> Sheet {
  Sheet { length, layers: [blank_layer(name, length)] }
}

fn blank_layer(name: Name, length: Frames) -> Layer {
  Layer { name, lane: Frozen.of(Lane.new(length)) }
}

// Makes a move in one layer's lane.
pub fn Sheet.apply(edit self, index: Size, move: Move) {
  require index < @layers.size

  claim @layers.size == old @layers.size
  claim every i in 0..@layers.size { i == index or @layers[i] == (old @layers)[i] }
  claim @layers[index].name == (old @layers)[index].name
  claim every hold in (old @layers)[index].lane.holds {
    if hold.is_pinned and not move.unpins(hold) { @layers[index].lane.has_pin_of(hold) }
  }

  claim if move is :shift(_, _, _) | :resize(_, _) | :fill(_) {
    is_retiming((old @layers)[index].lane.holds, @layers[index].lane.holds)
  }

  claim if succeeds {
    is_outcome((old @layers)[index].lane.value, @layers[index].lane.value, move)
  }

  var changed = copy @layers[index].lane.value
  changed.apply(move)
  @layers[index].lane = Frozen.of(changed)
}

pub type LengthRefusal = too_short | too_long

// Every change to the shot's length is judged here.
fn allowed_length(frames: Int) -> Frames {
  if frames > max_length { fail LengthRefusal.too_long }
  Frames.of(frames) else fail LengthRefusal.too_short
}

// Changes the length of the shot, if every lane allows it.
pub fn Sheet.set_length(edit self, frames: Int) {
  claim if succeeds { @length == frames and frames <= max_length }
  claim @layers.size == old @layers.size
  claim every i in 0..@layers.size {
    keeps_pins((old @layers)[i].lane.value, @layers[i].lane.value)
      and is_retiming((old @layers)[i].lane.holds, @layers[i].lane.holds)
  }

  claim every i in 0..@layers.size {
    @layers[i].name == (old @layers)[i].name
      and keeps_starts((old @layers)[i].lane.holds, @layers[i].lane.holds)
  }

  length = allowed_length(frames)
  @layers = @layers.map(layer => {
    var changed = copy layer.lane.value
    changed.set_length(length)
    Layer { ..layer, lane: Frozen.of(changed) }
  })

  @length = length
}

pub fn Sheet.rename_layer(edit self, index: Size, name: Name) {
  require index < @layers.size

  claim @layers.map(layer => layer.lane) == (old @layers).map(layer => layer.lane)
  claim every i in 0..@layers.size {
    @layers[i].name == if i == index { name } else { (old @layers)[i].name }
  }

  @layers[index].name = name
}

// Adds a blank layer in front of the one at this index.
pub fn Sheet.add_layer(edit self, index: Size, name: Name) {
  require index <= @layers.size

  claim @layers[..index] + @layers[index + 1..] == old @layers

  @layers.insert(index, blank_layer(name, @length))
}

pub fn Sheet.remove_layer(edit self, index: Size) {
  require index < @layers.size

  claim if succeeds {
    @layers == (old @layers)[..index] + (old @layers)[index + 1..]
  }

  claim if succeeds {
    every hold in (old @layers)[index].lane.holds { not hold.is_pinned }
  }

  for hold in @layers[index].lane.holds { hold.refuse_if_pinned() }
  if @layers.size == 1 { fail LayerRefusal.only_layer }
  _ = @layers.remove(index)
}

// Swaps a layer with the one in front of it, for -1, or the one behind it, for 1.
pub fn Sheet.restack(edit self, index: Size, by: lane.Nudge) {
  require index < @layers.size

  claim succeeds == (0 <= index + by < @layers.size)
  claim if succeeds { @layers[index + by] == (old @layers)[index] }

  // No layer is lost, and nobody's timing changes.
  claim is_permutation(@layers, old @layers)

  if index + by < 0 { fail LayerRefusal.already_in_front }
  if index + by >= @layers.size { fail LayerRefusal.already_at_back }
  @layers.swap(index, index + by)
}

pub fn Sheet.picture_at(self, frame: Int) -> List<Text> {
  claim result == @shown_at(frame)

  @layers.filter_map(layer => layer.lane.drawing_at(frame).map(name => Text(name)))
}

// Each drawing that the shot needs, once.
pub fn Sheet.drawings(self) -> Set<Text> {
  claim every name: Text {
    result.has(name) == any layer in @layers { layer.lane.has_drawing(name) }
  }

  var names = Set<Text>()
  for layer in @layers { layer.lane.add_drawings(edit names) }
  names
}
