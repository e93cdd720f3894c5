// Sends a pose in the frame-by-frame model, by the words of README.md and NOTES.md. It calls none
// of the real code, and finds out whether there's room by trying every spacing.
import ./model { Slots }

pub data Send { layer: Size, is_on_all: Bool, cursor: Int, mark: Int?, frame: Int }

pub type Outcome = sent(List<Slots>) | no_hold | anchored | no_room(allowed: List<Int>)

// A hold's first frame and the one after its last, with the fewest frames that it needs.
data Run { start: Int, end: Int, fewest: Int, is_pinned: Bool }

fn runs(slots: Slots) -> List<Run> {
  var found = List<Run>()
  for at, slot in slots {
    piece = slot else continue
    if at == 0 or slots[at - 1]?.id != piece.id {
      end = at + 1 + slots.count(other => other?.id == piece.id)
      found.push(Run { start: at + 1, end, fewest: piece.shows.size, is_pinned: piece.is_pinned })
    }
  }

  found
}

// The cuts and the holds of the layers that are worked on. The shot's end counts as a cut.
data Timing { cuts: List<Int>, holds: List<Run> }

// How far after the cut with the index `one` a later cut has to be.
fn Timing.gap(self, one: Size, later: Size) -> Int {
  between = @holds.filter(hold => hold.start == @cuts[one] and hold.end == @cuts[later])
  between.map(hold => hold.fewest).max() else 1
}

// Whether the remaining cuts can follow those that are placed. Some have to go to `fixed` frames.
fn Timing.can_fit(self, fixed: [Int?], placed: [Int]) -> Bool {
  next = placed.size
  if next == @cuts.size { return true }
  for frame in (fixed[next] else 1)..=(fixed[next] else @cuts[@cuts.size - 1]) {
    has_room = every i in 0..next { frame - placed[i] >= @gap(i, next) }
    if has_room and @can_fit(fixed, placed + [frame]) { return true }
  }

  false
}

// Spreads each free cut between the fixed ones on either side, and then makes room.
fn Timing.spaced(self, fixed: [Int?]) -> List<Int> {
  var placed = List.filled_by(@cuts.size, i => fixed[i] else 0)
  free = List.filled_by(@cuts.size, i => i).filter(i => fixed[i] is none)
  for i in free {
    var a = i, b = i
    while fixed[a] is none { a -= 1 }
    while fixed[b] is none { b += 1 }
    part = F64((@cuts[i] - @cuts[a]) * (placed[b] - placed[a])) / F64(@cuts[b] - @cuts[a])
    placed[i] = placed[a] + (part.round().to_int() else panic("a side has frames"))
  }

  for i in free {
    for earlier in 0..i {
      while placed[i] - placed[earlier] < @gap(earlier, i) { placed[i] += 1 }
    }
  }

  for i in free.reversed() {
    for later in i + 1..@cuts.size {
      while placed[later] - placed[i] < @gap(i, later) { placed[i] -= 1 }
    }
  }

  placed
}

pub fn model_send(was: List<Slots>, send: Send) -> Outcome {
  length = was[0].size
  frames = List.filled_by(length, at => at + 1)
  worked = List.filled_by(was.size, i => i).filter(i => send.is_on_all or i == send.layer)
  holds = worked.flat_map(i => runs(was[i]))
  cuts = frames.filter(frame => {
    frame == 1 or worked.any(i => was[i][frame - 1]?.id != was[i][frame - 2]?.id)
  })

  timing = Timing { cuts: cuts + [length + 1], holds }
  anchors = holds.filter(hold => hold.is_pinned).map(hold => hold.start) + [1, length + 1]

  mark = send.mark else send.cursor
  chosen = runs(was[send.layer]).filter(hold => {
    hold.start <= max(mark, send.cursor) and hold.end > min(mark, send.cursor)
  })

  if chosen.is_empty() { return :no_hold }
  start = chosen[0].start
  end = if send.mark is none { start } else { chosen[chosen.size - 1].end }
  if anchors.any(anchor => anchor == start or start < anchor < end) { return :anchored }

  allowed = frames.filter(frame => timing.can_fit(timing.fixed(anchors, start, end, frame), []))
  if not allowed.has(send.frame) { return :no_room(allowed) }

  placed = timing.spaced(timing.fixed(anchors, start, end, send.frame))
  var now = copy was
  for layer in worked {
    for i, cut in cuts {
      for frame in placed[i]..placed[i + 1] { now[layer][frame - 1] = was[layer][cut - 1] }
    }
  }

  :sent(now)
}

// Where each cut has to go, or none for one that's respaced.
fn Timing.fixed(self, anchors: [Int], start: Int, end: Int, frame: Int) -> List<Int?> {
  @cuts.map(cut => {
    if anchors.any(anchor => min(cut, start) <= anchor <= max(cut, start)) { return some(cut) }
    if start <= cut <= end { some(cut + frame - start) } else { none }
  })
}
