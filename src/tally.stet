// Counts what a shot needs: its drawings, and the combined pictures that are made from them.
import ./sheet { Layer, Sheet }

// Pictures are numbered from 1, in the order that they first appear.
pub data Picture { number: Size, first_frame: Int }

// A picture is known by its drawings, from front to back.
pub type Tally { pub readonly drawings: Set<Text>, pictures: Map<List<Text>, Picture> = Map() }

pub fn Tally.new(counted: Sheet) -> Tally {
  claim every name: Text {
    result.drawings.has(name) == any layer in counted.layers { layer.lane.has_drawing(name) }
  }

  Tally { drawings: counted.drawings(), pictures: find_pictures(counted) }
}

pub fn Tally.picture_count(self) -> Size { @pictures.size }

// Returns none for a frame that's blank on every layer.
pub fn Tally.picture_at(self, counted: Sheet, frame: Int) -> Picture? {
  @pictures.get(counted.picture_at(frame))
}

// Looks only at frames where something changes, so a long hold costs no more than a short one.
fn find_pictures(counted: Sheet) -> Map<List<Text>, Picture> {
  var pictures = Map<List<Text>, Picture>(), frame = 1
  while frame <= counted.length {
    // Until a hold or a blank ends, only cycles change the picture, and once they're all back in
    // step they show nothing new.
    end = earliest(counted, layer => layer.lane.span_at(frame).end)
    repeats_from = frame + frames_to_repeat(counted, frame, at_most: end - frame)
    while frame < repeats_from {
      drawings = counted.picture_at(frame)
      if not drawings.is_empty() and not pictures.has(drawings) {
        pictures[drawings] = Picture { number: pictures.size + 1, first_frame: frame }
      }

      frame = earliest(counted, layer => layer.lane.exposure_at(frame).end)
    }

    frame = end
  }

  pictures
}

fn earliest(counted: Sheet, frame_of: fn(Layer) -> Int) -> Int {
  var frame = counted.length + 1
  for layer in counted.layers { frame = min(frame, frame_of(layer)) }
  frame
}

// Returns how long the cycles that are up in this frame take to come back into step.
fn frames_to_repeat(counted: Sheet, frame: Int, at_most: Int) -> Int {
  var period = 1
  for layer in counted.layers {
    if layer.lane.find_hold(frame) is some(i) and layer.lane.holds[i].content is :cycle(pass) {
      factor = pass.length / period.gcd(pass.length)
      if period > at_most / factor { return at_most }
      period *= factor
    }
  }

  period
}
