// Counts what a shot needs: its drawings, and the combined pictures that are made from them.
import ./lane { Lane, Span }
import ./sheet { Sheet }

// Pictures are numbered from 1, in the order that they first appear.
pub data Picture { number: Size, first_frame: Int }

// A picture is known by its drawings, from front to back.
pub type Tally { pub readonly drawings: Set<Text>, pictures: Map<List<Text>, Picture> = Map() }

pub fn Tally.new(counted: Sheet) -> Tally {
  claim every name: Text {
    result.drawings.has(name) == any layer in counted.layers { layer.lane.has_drawing(name) }
  }

  Tally { drawings: counted.drawings(), pictures: find_pictures(counted) }
}

pub fn Tally.picture_count(self) -> Size { @pictures.size }

// Returns none for a frame that's blank on every layer.
pub fn Tally.picture_at(self, counted: Sheet, frame: Int) -> Picture? {
  @pictures.get(counted.picture_at(frame))
}

fn find_pictures(counted: Sheet) -> Map<List<Text>, Picture> {
  var pictures = Map<List<Text>, Picture>()
  add_pictures(edit pictures, counted, Span { start: 1, end: counted.length + 1 }, counted.length)
  pictures
}

// Skips the frames that can show nothing new: the rest of a hold, and whatever follows once the
// cycles on all the layers are back in step. It looks inside a cycle whose pass is over `max_pass`
// frames, so that the shorter cycles in it and beside it are skipped in their turn.
fn add_pictures(
  edit pictures: Map<List<Text>, Picture>,
  counted: Sheet,
  span: Span,
  max_pass: Int,
) {
  var frame = span.start
  while frame < span.end {
    var end = span.end, period = 1, longest = 1
    for layer in counted.layers {
      rhythm = rhythm_at(layer.lane.value, frame, max_pass)
      end = min(end, rhythm.end)
      period = common_period(period, rhythm.period, at_most: span.end - frame)
      longest = max(longest, rhythm.period)
    }

    if longest > 1 {
      first_round = Span { start: frame, end: min(frame + period, end) }
      add_pictures(edit pictures, counted, first_round, longest - 1)
    } else {
      drawings = counted.picture_at(frame)
      if not drawings.is_empty() and not pictures.has(drawings) {
        pictures[drawings] = Picture { number: pictures.size + 1, first_frame: frame }
      }
    }

    frame = end
  }
}

// Until the frame `end`, a lane shows the same thing every `period` frames.
data Rhythm { period: Int, end: Int }

fn rhythm_at(shown: Lane, frame: Int, max_pass: Int) -> Rhythm {
  end = shown.span_at(frame).end
  hold = shown.holds[shown.find_hold(frame) else return Rhythm { period: 1, end }]
  :cycle(pass) = hold.content else return Rhythm { period: 1, end }
  if pass.length <= max_pass { return Rhythm { period: pass.length, end } }

  inner_frame = hold.frame_in(pass, frame)
  inner = rhythm_at(pass, inner_frame, max_pass)
  Rhythm { ..inner, end: min(frame + inner.end - inner_frame, end) }
}

// The least common multiple, or `at_most` if that's less.
fn common_period(one: Int, other: Int, at_most: Int) -> Int {
  factor = other / one.gcd(other)
  if one > at_most / factor { at_most } else { one * factor }
}
