// A lane says which drawing is up on one layer in every frame.
//
// It stores only its holds. The frames between them are its blanks, so a blank can appear, grow or
// vanish without being an item of its own.
part lane_cycles, lane_promises, lane_proofs, lane_timing

import json { Json }

// A frame's number or a count of frames. As on a paper sheet, the first frame is 1.
pub type Frames = Size where it >= 1

// A drawing is known by its name, on whichever layer it appears.
pub type Name = Text where not it.is_empty(), "can't be empty"

// A cycle plays its pass over and over for as long as it's held, and may stop partway through a
// repeat.
pub type Content = drawing(Name) | cycle(Pass)

pub type Pass = Lane
  where it.holds.size > 0 and it.holds[0].start == 1 and it.holds.all(hold => not hold.is_pinned),
    "must start with a drawing, and have no pins"

// A cycle needs one whole pass, so that each drawing in it is seen.
pub fn Content.fewest_frames(self) -> Frames {
  match self {
    :drawing(_) => 1
    :cycle(pass) => pass.length
  }
}

// The drawing that comes up first.
pub fn Content.pose(self) -> Str {
  match self {
    :drawing(name) => name
    :cycle(pass) => pass.holds[0].content.pose()
  }
}

pub data Hold { start: Frames, frames: Frames, content: Content, is_pinned: Bool = false }

// The frame after the hold's last.
pub fn Hold.end(self) -> Int { @start + @frames }

pub type Lane { pub readonly length: Frames, pub readonly holds: List<Hold> }
  // No hold runs past the end of the lane, and no frame has two.
  claim every hold in @holds { hold.end() <= @length + 1 }
  claim every i in 1..@holds.size { @holds[i - 1].end() <= @holds[i].start }

  // Nothing is squeezed to no frames. A cycle's pass is a lane too, so this holds at every depth.
  claim every hold in @holds { hold.frames >= hold.content.fewest_frames() }

  // A pinned pose stays on its frame until it's unpinned.
  claim every method except [toggle_pin, apply] { keeps_pins(old self, self) }

  // A move that's refused changes nothing.
  claim every method {
    if fails { self == old self }
  }
  claim every method except [set_length] { @length == old @length }

pub Lane is Json

// Why a move wasn't made. A case that has a hold names the one that's in the way.
pub type Refusal =
  | pinned(Hold)
  | pinned_inside(Hold)
  | squeezed(Hold)
  | outside_shot
  | too_deep
  | no_hold
  | no_cycle

pub fn Hold.refuse_if_pinned(self) {
  if @is_pinned { fail Refusal.pinned(self) }
}

pub fn Lane.new(length: Frames) -> Lane { Lane { length, holds: [] } }

// Returns how many holds are over before this frame, which is also the index of the first that
// isn't.
fn Lane.count_ended(self, frame: Int) -> Size {
  claim result <= @holds.size
  claim every i in 0..@holds.size { (i < result) == (@holds[i].end() <= frame) }

  @holds.partition_point(hold => hold.end() <= frame)
}

// Returns the index of the hold that covers this frame, or none for a blank.
pub fn Lane.find_hold(self, frame: Int) -> Size? {
  claim if result is some(i) {
    i < @holds.size and @holds[i].start <= frame < @holds[i].end()
  }

  claim every i in 0..@holds.size {
    if @holds[i].start <= frame < @holds[i].end() { result == some(i) }
  }

  index = @count_ended(frame)
  if index < @holds.size and @holds[index].start <= frame { index } else { none }
}

// Returns the indexes of the first and the last hold that have a frame from `from` to `to`.
pub fn Lane.find_holds(self, from: Frames, to: Frames) -> (Size, Size)? {
  claim if result is some((first, last)) { first <= last < @holds.size }

  first = @count_ended(from)
  last = @find_hold(to) else @count_ended(to) - 1
  if first <= last { (first, last) } else { none }
}

// Returns which frame of its pass a cycle is on, in a frame of the lane that holds it.
pub fn Hold.frame_in(self, pass: Lane, frame: Int) -> Int { (frame - @start) % pass.length + 1 }

pub fn Lane.drawing_at(self, frame: Int) -> Str? {
  claim result == @shown_at(frame)

  hold = @holds[try @find_hold(frame)]
  match hold.content {
    :drawing(name) => name
    :cycle(pass) => pass.drawing_at(hold.frame_in(pass, frame))
  }
}

// The frames from `start` up to, but not including, `end`.
pub data Span { start: Int, end: Int }

pub fn Span.frames(self) -> Int { @end - @start }

// Returns the frames of the hold or the blank that this frame is part of.
pub fn Lane.span_at(self, frame: Int) -> Span {
  index = @count_ended(frame)
  if index < @holds.size and @holds[index].start <= frame {
    return Span { start: @holds[index].start, end: @holds[index].end() }
  }

  Span { start: if index == 0 { 1 } else { @holds[index - 1].end() }, end: @start_of(index) }
}

// The lane's holds and blanks, in order.
pub fn Lane.spans(self) -> List<Span> {
  // They add up to exactly the lane's length.
  claim result.sum(span => span.end - span.start) == @length
  claim every span in result { span.start < span.end }

  // A span that has any frame of a hold is that whole hold.
  claim every span in result {
    every hold in @holds {
      if hold.start < span.end and span.start < hold.end() {
        span.start == hold.start and span.end == hold.end()
      }
    }
  }

  var spans = List<Span>(), frame = 1
  while frame <= @length {
    invariant spans.sum(span => span.end - span.start) == frame - 1 and 1 <= frame <= @length + 1
    invariant frame > @length or @span_at(frame).start == frame

    span = @span_at(frame)
    spans.push(span)
    frame = span.end
  }

  spans
}

// Like `span_at`, but inside a cycle it returns the frames of just one drawing or blank.
pub fn Lane.exposure_at(self, frame: Int) -> Span {
  hold = @holds[@find_hold(frame) else return @span_at(frame)]
  :cycle(pass) = hold.content else return @span_at(frame)
  inner_frame = hold.frame_in(pass, frame)
  inner = pass.exposure_at(inner_frame)
  offset = frame - inner_frame
  Span { start: inner.start + offset, end: min(inner.end + offset, hold.end()) }
}

// Returns the frame on which a hold starts. Past the last hold, that's the end of the lane.
fn Lane.start_of(self, index: Size) -> Int {
  if index < @holds.size { @holds[index].start } else { @length + 1 }
}

// Blanks a hold from this frame on. On its first frame, that removes it.
pub fn Lane.clear(edit self, frame: Frames) {
  claim if succeeds {
    every hold in @holds { not (hold.start <= frame < hold.end()) }
  }

  claim succeeds == can_cut(old self, frame)
  claim if succeeds { is_cleared(old self, self, frame) }

  index = @find_hold(frame) else return
  if @holds[index].start == frame {
    @holds[index].refuse_if_pinned()
    _ = @holds.remove(index)
  } else {
    @holds[index].cut_at(frame)
  }
}

// Puts a drawing up from this frame to the end of the hold or the blank that was there.
pub fn Lane.expose(edit self, frame: Frames, drawing: Name) {
  claim succeeds == (frame <= old @length and can_cut(old self, frame))
  claim if succeeds { is_exposed(old self, self, frame, drawing) }

  if frame > @length { fail Refusal.outside_shot }
  hold = Hold { start: frame, frames: @span_at(frame).end - frame, content: :drawing(drawing) }
  index = @count_ended(frame)
  if @start_of(index) > frame {
    @holds.insert(index, hold)
  } else if @holds[index].start == frame {
    @holds[index].refuse_if_pinned()
    @holds[index] = hold
  } else {
    @holds[index].cut_at(frame)
    @holds.insert(index + 1, hold)
  }
}

pub fn Lane.toggle_pin(edit self, index: Size) {
  require index < @holds.size

  claim @holds.size == old @holds.size
  claim every i in 0..@holds.size {
    @holds[i] == Hold { ..(old @holds)[i], is_pinned: (old @holds)[i].is_pinned != (i == index) }
  }

  @holds[index].is_pinned = not @holds[index].is_pinned
}

// Each move names its holds by frames that they cover, as a cursor does.
pub type Move =
  | expose(frame: Frames, drawing: Name)
  | clear(frame: Frames)
  | toggle_pin(frame: Frames)
  | shift(from: Frames, to: Frames, by: Nudge)
  | resize(frame: Frames, by: Nudge)
  | fill(frame: Frames)
  | nest(from: Frames, to: Frames)
  | unnest(frame: Frames)

pub fn Lane.apply(edit self, move: Move) {
  // Every pin stays, except one that this move takes off.
  claim every hold in old @holds {
    if hold.is_pinned and not move.unpins(hold) { @has_pin_of(hold) }
  }

  claim if move is :shift(_, _, _) | :resize(_, _) | :fill(_) { is_retiming(old @holds, @holds) }
  claim if succeeds { is_outcome(old self, self, move) }

  match move {
    :expose(frame, drawing) => @expose(frame, drawing)
    :clear(frame) => @clear(frame)
    :toggle_pin(frame) => @toggle_pin(@hold_under(frame))
    :shift(from, to, by) => {
      (first, last) = @find_holds(from, to) else fail Refusal.no_hold
      @shift(first, last, by)
    }
    :resize(frame, by) => @resize(@hold_under(frame), by)
    :fill(frame) => @fill(@hold_under(frame))
    :nest(from, to) => {
      if to > @length { fail Refusal.outside_shot }
      (first, last) = @find_holds(from, to) else fail Refusal.no_hold
      @nest(first, last, to)
    }
    :unnest(frame) => @unnest(@hold_under(frame))
  }
}

fn Lane.hold_under(self, frame: Frames) -> Size { @find_hold(frame) else fail Refusal.no_hold }

pub fn Lane.add_drawings(self, edit names: Set<Text>) {
  claim every name: Text {
    names.has(name) == ((old names).has(name) or @has_drawing(name))
  }

  for hold in @holds {
    match hold.content {
      :drawing(name) => _ = names.add(name)
      :cycle(pass) => pass.add_drawings(edit names)
    }
  }
}
