// Nesting holds into a cycle, and taking one apart again.
part of lane

// A saved sheet can't be read back if it nests much deeper than this.
pub const max_cycle_depth = 64

// How many cycles are inside one another here.
fn Content.depth(self) -> Int {
  :cycle(pass) = self else return 0
  1 + (pass.holds.map(hold => hold.content.depth()).max() else panic("a pass has a hold"))
}

// Makes a cycle of the holds from `first` to `last`. Its pass ends on the frame `to`, which may cut
// the last hold short or take in some of the blank after it. The cycle then repeats up to the next
// hold.
pub fn Lane.nest(edit self, first: Size, last: Size, to: Frames) {
  require first <= last < @holds.size
  require @holds[last].start <= to < @start_of(last + 1)

  // The other holds stay as they are, and the first pass has each hold when it came before, and for
  // as long.
  claim if succeeds {
    @holds == (old @holds)[..first] + [@holds[first]] + (old @holds)[last + 1..]
      and @holds[first].content is :cycle(pass)
      and is_placed(pass, @holds[first].start, (old @holds)[first..=last])
      and pass.length == to + 1 - @holds[first].start
      and @holds[first].end() == (old self).start_of(last + 1)
  }

  claim if succeeds { repeats_first_pass(old self, self, @holds[first], to) }

  // A pin on the first hold passes to the cycle, which starts on the same frame. No other could be
  // kept when the cycle moves.
  if @holds[first + 1..last + 1].first_where(hold => hold.is_pinned) is some(pinned) {
    fail Refusal.pinned_inside(pinned)
  }

  head = @holds[first]
  var nested = copy @holds[first..=last]
  nested[last - first].cut_at(min(@holds[last].end(), to + 1))
  holds = nested.map(hold => Hold { ..hold, start: hold.start - head.start + 1, is_pinned: false })
  content = Content.cycle(Lane { length: to + 1 - head.start, holds })
  if content.depth() > max_cycle_depth { fail Refusal.too_deep }

  cycle = Hold { ..head, frames: @start_of(last + 1) - head.start, content }
  @holds = @holds[..first] + [cycle] + @holds[last + 1..]
  proof nesting_repeats_the_pass(old self, self, first, last, to)
}

// Replaces a cycle with one pass of its holds. The frames of its repeats become blank.
pub fn Lane.unnest(edit self, index: Size) {
  require index < @holds.size

  claim succeeds == ((old @holds)[index].content is :cycle(_))
  claim if (old @holds)[index].content is :cycle(pass) {
    @holds[..index] + @holds[index + pass.holds.size..]
        == (old @holds)[..index] + (old @holds)[index + 1..]
      and is_placed(pass, (old @holds)[index].start, @holds[index..index + pass.holds.size])
      and every i, hold in pass.holds { @holds[index + i].frames == hold.frames }
  }

  claim if succeeds { keeps_first_pass(old self, self, (old @holds)[index]) }

  cycle = @holds[index]
  :cycle(pass) = cycle.content else fail Refusal.no_cycle
  var holds = pass.holds.map(hold => Hold { ..hold, start: hold.start + cycle.start - 1 })
  holds[0].is_pinned = cycle.is_pinned
  @holds = @holds[..index] + holds + @holds[index + 1..]
}
