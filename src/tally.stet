// Counts what a shot needs: its drawings, and the combined pictures that are made from them.
part tally_proofs

import ./lane { Lane, Span }
import ./sheet { Sheet }

// Pictures are numbered from 1, in the order that they first appear.
pub data Picture { number: Size, first_frame: Int }

// A picture is known by its drawings, from front to back.
pub type Tally { pub readonly drawings: Set<Text>, pictures: Map<List<Text>, Picture> = Map() }

// Whether this has exactly the drawings and the pictures of this sheet.
pub spec fn Tally.is_of(self, shot: Sheet) -> Bool {
  lists_pictures(@pictures, shot, shot.length + 1) and every name: Text {
    @drawings.has(name) == any layer in shot.layers { layer.lane.has_drawing(name) }
  }
}

pub fn Tally.new(counted: Sheet) -> Tally {
  claim result.is_of(counted)
  claim terminates

  Tally { drawings: counted.drawings(), pictures: find_pictures(counted) }
}

pub fn Tally.picture_count(self) -> Size {
  claim every shot: Sheet {
    if @is_of(shot) { result == pictures_before(shot, shot.length + 1) }
  }

  @pictures.size
}

// Returns none for a frame that's blank on every layer.
pub fn Tally.picture_at(self, counted: Sheet, frame: Int) -> Picture? {
  proved require @is_of(counted)
  claim (result is none) == counted.shown_at(frame).is_empty()
  claim if result is some(picture) {
    counted.shown_at(picture.first_frame) == counted.shown_at(frame)
      and is_new_picture(counted, picture.first_frame)
      and picture.number == pictures_before(counted, picture.first_frame) + 1
  }

  @pictures.get(counted.picture_at(frame))
}

// Whether this frame shows a picture that no earlier frame does.
pub spec fn is_new_picture(shot: Sheet, frame: Int) -> Bool {
  not shot.shown_at(frame).is_empty()
    and every earlier in 1..frame { shot.shown_at(earlier) != shot.shown_at(frame) }
}

// How many different pictures the frames before `end` show.
pub spec fn pictures_before(shot: Sheet, end: Int) -> Int {
  range_list(1, end).count(frame => is_new_picture(shot, frame))
}

// Whether these are the pictures of the frames before `end`: all of them and no others, each with
// its first frame, and numbered in that order.
spec fn lists_pictures(pictures: Map<List<Text>, Picture>, shot: Sheet, end: Int) -> Bool {
  pictures.size == pictures_before(shot, end)
    and (every frame in 1..end {
      shot.shown_at(frame).is_empty()
        or any drawings, _ in pictures { drawings == shot.shown_at(frame) }
    })
    and every drawings, picture in pictures {
      1 <= picture.first_frame < end
        and is_new_picture(shot, picture.first_frame)
        and drawings == shot.shown_at(picture.first_frame)
        and picture.number == pictures_before(shot, picture.first_frame) + 1
    }
}

fn find_pictures(counted: Sheet) -> Map<List<Text>, Picture> {
  claim lists_pictures(result, counted, counted.length + 1)

  var pictures = Map<List<Text>, Picture>()
  add_pictures(edit pictures, counted, Span { start: 1, end: counted.length + 1 }, counted.length)
  pictures
}

// Skips the frames that can show nothing new: the rest of a hold, and whatever follows once the
// cycles on all the layers are back in step. It looks inside a cycle whose pass is over `max_pass`
// frames, so that the shorter cycles in it and beside it are skipped in their turn.
fn add_pictures(
  edit pictures: Map<List<Text>, Picture>,
  counted: Sheet,
  span: Span,
  max_pass: Int,
) {
  proved require 1 <= span.start <= span.end <= counted.length + 1
  proved require lists_pictures(pictures, counted, span.start)
  claim lists_pictures(pictures, counted, span.end)
  decreases max(max_pass, 0)

  var frame = span.start
  while frame < span.end {
    invariant 1 <= frame <= span.end and lists_pictures(pictures, counted, frame)

    var end = span.end, period = 1, longest = 1
    for done, layer in counted.layers {
      // The lanes so far all repeat at `period`, which is why one round of it is enough.
      invariant every i in 0..done { repeats(counted.layers[i].lane.value, frame, end, period) }
      invariant longest > 1 or period == 1

      rhythm = rhythm_at(layer.lane.value, frame, max_pass)
      spec earlier = Rhythm { period, end }
      end = min(end, rhythm.end)
      period = common_period(period, rhythm.period, at_most: span.end - frame)
      longest = max(longest, rhythm.period)
      proof repeats_in_common(layer.lane.value, frame, rhythm, Rhythm { period, end })
      prove every i in 0..done { repeats(counted.layers[i].lane.value, frame, end, period) } by {
        repeats_in_common(counted.layers[i].lane.value, frame, earlier, Rhythm { period, end })
      }
    }

    if longest > 1 {
      first_round = Span { start: frame, end: min(frame + period, end) }
      add_pictures(edit pictures, counted, first_round, longest - 1)
    } else {
      add_picture(edit pictures, counted, frame)
    }

    proof later_rounds_add_nothing(pictures, counted, frame, Rhythm { period, end })
    frame = end
  }
}

fn add_picture(edit pictures: Map<List<Text>, Picture>, counted: Sheet, frame: Int) {
  proved require frame >= 1 and lists_pictures(pictures, counted, frame)
  claim lists_pictures(pictures, counted, frame + 1)

  drawings = counted.picture_at(frame)
  prove is_new_picture(counted, frame) == (not drawings.is_empty() and not pictures.has(drawings))
  if not drawings.is_empty() and not pictures.has(drawings) {
    pictures[drawings] = Picture { number: pictures.size + 1, first_frame: frame }
  }
}

// Until the frame `end`, a lane shows the same thing every `period` frames.
data Rhythm { period: Int, end: Int }

fn rhythm_at(shown: Lane, frame: Int, max_pass: Int) -> Rhythm {
  proved require 1 <= frame <= shown.length
  claim frame < result.end <= shown.length + 1 and 1 <= result.period <= max(max_pass, 1)
  claim repeats(shown, frame, result.end, result.period)

  end = shown.span_at(frame).end
  hold = shown.holds[shown.find_hold(frame) else return Rhythm { period: 1, end }]
  :cycle(pass) = hold.content else return Rhythm { period: 1, end }
  if pass.length <= max_pass { return Rhythm { period: pass.length, end } }

  inner_frame = hold.frame_in(pass, frame)
  inner = rhythm_at(pass, inner_frame, max_pass)
  Rhythm { ..inner, end: min(frame + inner.end - inner_frame, end) }
}

// The least common multiple, or `at_most` if that's less.
fn common_period(one: Int, other: Int, at_most: Int) -> Int {
  proved require one >= 1 and other >= 1 and at_most >= 1
  claim 1 <= result <= at_most
  claim result == at_most or (result % one == 0 and result % other == 0)
  claim if one == 1 and other == 1 { result == 1 }

  factor = other / one.gcd(other)
  if one > at_most / factor { at_most } else { one * factor }
}
