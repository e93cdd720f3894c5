// Compares the sheet with a slow model, which has a slot for every frame and is written from the
// rules in SPEC.md, README.md and NOTES.md. It calls none of the real code.
import ./lane { Move, Nudge }
import ./sheet { Sheet }
import ./tally { Tally }

pub const length = 9

pub type Spot = Int where 1 <= it <= length
pub type Drawing = a | b | c

pub type Step =
  | expose(Spot, Drawing)
  | clear(Spot)
  | toggle_pin(Spot)
  | shift(Spot, Spot, Bool)
  | resize(Spot, Bool)
  | fill(Spot)
  | nest(Spot, Spot)
  | unnest(Spot)

// A hold repeats `shows` from its first frame. `pass` has the slots that a cycle was made from,
// and is shared, or each level of nesting would multiply the model's size.
pub data Piece {
  id: Int,
  shows: List<Text?>,
  pass: Frozen<Slots>? = none,
  depth: Int = 0,
  is_pinned: Bool = false,
}

// Each frame's slot has the hold that covers it. Slots count from 0.
pub type Slots = List<Piece?>

fn id_at(slots: Slots, at: Int) -> Int? { (try slots.get(at))?.id }
fn first_of(slots: Slots, id: Int) -> Int? { slots.find_where(slot => slot?.id == id) }

// The slot after the hold or the blank that this one is part of.
fn end_of(slots: Slots, at: Int) -> Int {
  var end = at
  while end < slots.size and id_at(slots, end) == id_at(slots, at) { end += 1 }
  end
}

fn shown(slots: Slots) -> List<Text?> {
  List.filled_by(slots.size, at => {
    piece = try slots[at]
    piece.shows[(at - (try first_of(slots, piece.id))) % piece.shows.size]
  })
}

fn paint(edit slots: Slots, from: Int, end: Int, piece: Piece?) {
  for at in from..end { slots[at] = piece }
}

// Whether no pinned pose has moved, and no hold has too few frames. Only the hold `erased` may go.
pub fn is_fair(was: Slots, now: Slots, erased: Int?) -> Bool {
  was.filter_map(slot => slot).all(piece => {
    frames = now.count(slot => slot?.id == piece.id)
    is_on_time = not piece.is_pinned or first_of(now, piece.id) == first_of(was, piece.id)
    is_on_time and (frames >= piece.shows.size or (frames == 0 and erased == piece.id))
  })
}

// Returns none for a step that's refused. New holds take ids from `id` up.
pub fn model_step(was: Slots, step: Step, id: Int) -> Slots? {
  var now = copy was, erased: Int? = none
  match step {
    :expose(spot, drawing) => {
      paint(edit now, spot - 1, end_of(was, spot - 1), Piece { id, shows: [Text(drawing.name)] })
      erased = id_at(was, spot - 1)
    }
    :clear(spot) => {
      paint(edit now, spot - 1, end_of(was, spot - 1), none)
      erased = id_at(was, spot - 1)
    }
    :toggle_pin(spot) => {
      piece = try was[spot - 1]
      toggled = Piece { ..piece, is_pinned: not piece.is_pinned }
      paint(edit now, try first_of(was, piece.id), end_of(was, spot - 1), toggled)
    }
    :shift(one, other, is_later) => {
      (from, end) = try selected(was, min(one, other), max(one, other))
      now = try if is_later {
        shifted_later(was, from, end)
      } else {
        shifted_earlier(was, from, end)
      }
    }
    :resize(spot, is_longer) => {
      piece = try was[spot - 1]
      end = end_of(was, spot - 1)
      if is_longer and end == was.size { return none }
      if is_longer { now[end] = piece } else { now[end - 1] = free_to_move(was, end) }
    }
    :fill(spot) => {
      piece = try was[spot - 1]
      end = end_of(was, spot - 1)
      if id_at(was, end) is none { paint(edit now, end, end_of(was, end), piece) }
    }
    :nest(one, other) => return nested(was, min(one, other), max(one, other), id)
    :unnest(spot) => return unnested(was, spot - 1)
  }

  if is_fair(was, now, erased) { now } else { none }
}

// The slots from the start of the first selected hold to the end of the last.
fn selected(slots: Slots, from: Spot, to: Spot) -> (Int, Int)? {
  held = List.filled_by(to - from + 1, i => from - 1 + i).filter(at => slots[at] is not none)
  (try first_of(slots, try id_at(slots, try held.first())), end_of(slots, try held.last()))
}

fn free_to_move(slots: Slots, at: Int) -> Piece? {
  piece = try try slots.get(at)
  if piece.is_pinned { none } else { piece }
}

fn is_fixed(slots: Slots, at: Int) -> Bool {
  at == slots.size or (slots[at] is some(piece) and piece.is_pinned)
}

fn shifted_later(was: Slots, from: Int, end: Int) -> Slots? {
  var now = copy was
  for at in from + 1..if is_fixed(was, end) { end } else { end + 1 } { now[at] = was[at - 1] }
  now[from] = if from > 0 { was[from - 1] } else { none }
  now
}

fn shifted_earlier(was: Slots, from: Int, end: Int) -> Slots? {
  if from == 0 { return none }
  var now = copy was
  for at in from..end { now[at - 1] = was[at] }
  if not is_fixed(was, end) { now[end - 1] = was[end] }
  now
}

fn nested(was: Slots, from_spot: Spot, to: Spot, id: Int) -> Slots? {
  (from, held_to) = try selected(was, from_spot, to)
  head = try was[from]
  var cut = copy was
  paint(edit cut, min(to, held_to), held_to, none)
  if not is_fair(was, cut, none) { return none }
  if was[from..to].any(slot => slot is some(piece) and piece.is_pinned and piece.id != head.id) {
    return none
  }

  pass = was[from..to].map(slot => slot.map(piece => Piece { ..piece, is_pinned: false }))
  depth = 1 + try pass.filter_map(slot => slot?.depth).max()
  if depth > 64 { return none }

  cycle = Piece { id, shows: shown(pass), pass: Frozen.of(pass), depth, is_pinned: head.is_pinned }
  paint(
    edit cut,
    from,
    if id_at(was, held_to) is none { end_of(was, held_to) } else { held_to },
    cycle,
  )
  cut
}

fn unnested(was: Slots, at: Int) -> Slots? {
  cycle = try was[at]
  pass = try cycle.pass
  head = try pass.value[0]
  from = try first_of(was, cycle.id)
  var now = copy was
  paint(edit now, from, end_of(was, at), none)
  for i, slot in pass.value {
    now[from + i] = if slot?.id == head.id {
      Piece { ..head, is_pinned: cycle.is_pinned }
    } else {
      slot
    }
  }

  now
}

pub fn nudge(is_later: Bool) -> Nudge {
  if is_later { 1 } else { -1 }
}

fn real_move(step: Step) -> Move {
  match step {
    :expose(spot, drawing) => :expose(spot, drawing.name)
    :clear(spot) => :clear(spot)
    :toggle_pin(spot) => :toggle_pin(spot)
    :shift(one, other, is_later) => :shift(min(one, other), max(one, other), nudge(is_later))
    :resize(spot, is_longer) => :resize(spot, nudge(is_longer))
    :fill(spot) => :fill(spot)
    :nest(one, other) => :nest(min(one, other), max(one, other))
    :unnest(spot) => :unnest(spot)
  }
}

pub fn expect_same(real: Sheet, counted: Tally, lanes: [Slots]) {
  expect real.layers.size == lanes.size and real.length == lanes[0].size
  for index, slots in lanes {
    real_lane = real.layers[index].lane
    expect List.filled_by(slots.size, at => real_lane.drawing_at(at + 1).map(name => Text(name)))
      == shown(slots)
    for hold in real_lane.holds {
      piece = slots[hold.start - 1] else panic("the model has a blank here")
      expect first_of(slots, piece.id) == hold.start - 1
        and end_of(slots, hold.start - 1) == hold.end() - 1
      expect piece.is_pinned == hold.is_pinned
    }
  }

  var drawings = Set<Text>(), pictures = List<List<Text>>()
  for at in 0..real.length {
    picture = lanes.filter_map(slots => shown(slots)[at])
    drawings.extend(picture)
    if not picture.is_empty() { _ = pictures.push_unique(picture) }
    expect counted.picture_at(real, at + 1)?.number == pictures.find(picture).map(i => i + 1)
  }

  expect counted.drawings == drawings and counted.picture_count() == pictures.size
}

fn compare(steps: [(Bool, Step)]) {
  blank: Slots = List.filled(length, none)
  var real = Sheet.new(length, "front"), lanes = List.filled(2, blank)
  real.add_layer(1, "back")
  for id, (is_back, step) in steps {
    index = if is_back { 1 } else { 0 }
    if model_step(lanes[index], step, id) is some(next) {
      expect real.apply(index, real_move(step)) succeeds
      lanes[index] = next
    } else {
      expect real.apply(index, real_move(step)) fails _
    }

    expect_same(real, Tally.new(real), lanes)
  }
}

test "a sheet agrees with the model" (steps: List<(Bool, Step)>) { compare(steps) }

// Random steps seldom build a crowded lane, so some tests start from this one.
pub const crowd: List<Step> = [
  :expose(1, :a),
  :expose(2, :b),
  :nest(1, 2),
  :expose(4, :c),
  :clear(5),
  :expose(6, :a),
  :expose(8, :b),
]

pub fn every_move() -> List<Step> {
  var moves = List<Step>()
  for one in 1..=length {
    moves.extend([
      :expose(one, :c),
      :clear(one),
      :resize(one, true),
      :resize(one, false),
      :fill(one),
      :unnest(one),
    ])

    for other in one..=length {
      moves.extend([:shift(one, other, true), :shift(one, other, false), :nest(one, other)])
    }
  }

  moves
}

test "every move on a crowded lane agrees with the model" {
  for pin in [1, 4, 6, 8] {
    for move in every_move() {
      compare((crowd + [:toggle_pin(pin), move]).map(step => (false, step)))
    }
  }
}

test "the deepest nesting agrees with the model" {
  compare([(false, Step.expose(1, :a))] + List.filled(70, (false, Step.nest(1, 9))))
}
