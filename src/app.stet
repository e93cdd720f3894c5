// The state of the editor, and what each command does to it. It knows nothing about the screen.
import ./lane { Frames, Lane, Move, Nudge, Refusal }
import ./sheet { LayerRefusal, Sheet }
import ./tally { Tally }
import ./wording

pub const frames_per_second = 24

pub type Command =
  | step(frames: Int)
  | first_frame
  | last_frame
  | previous_hold
  | next_hold
  | step_layer(Nudge)
  | new_drawing
  | clear
  | toggle_pin
  | shift(Nudge)
  | resize(Nudge)
  | fill
  | nest
  | unnest
  | add_layer
  | remove_layer
  | restack(Nudge)
  | mark
  | cancel

pub type App {
  pub readonly sheet: Sheet,
  // This is counted again whenever the sheet changes.
  pub readonly tally: Frozen<Tally>,
  pub readonly layer: Size = 0,
  pub readonly frame: Frames = 1,
  // The frames from here to the cursor are selected.
  pub readonly mark: Frames? = none,
  // Why the last command was refused.
  pub readonly refusal: Text? = none,
}

type NoMark {}

pub fn App.new(take opened: Sheet) -> App {
  App { tally: Frozen.of(Tally.new(opened)), sheet: opened }
}

// The lane that the cursor is in.
pub fn App.lane(self) -> read Lane { @sheet.layers[@layer].lane.value }

// Returns the first and the last selected frame. With no mark, both are the cursor's.
pub fn App.selection(self) -> (Frames, Frames) {
  mark = @mark else @frame
  (min(mark, @frame), max(mark, @frame))
}

pub fn App.run(edit self, command: Command) {
  before = @sheet
  @refusal = none
  @try_command(command) catch e {
    @refusal = match e {
      Refusal(reason) => wording.refusal(reason)
      NoMark(_) => wording.no_mark
      LayerRefusal(reason) => wording.layer_refusal(reason)
    }
  }

  if @sheet != before { @tally = Frozen.of(Tally.new(@sheet)) }
}

fn App.try_command(edit self, command: Command) {
  match command {
    :step(frames) => @go_to(@frame + frames)
    :first_frame => @go_to(1)
    :last_frame => @go_to(@sheet.length)
    :previous_hold => @go_to(@lane().span_at(max(@frame - 1, 1)).start)
    :next_hold => @go_to(@lane().span_at(@frame).end)
    :step_layer(by) => @go_to_layer(@layer + by)
    :new_drawing => @apply(:expose(@frame, @unused_name()))
    :clear => @apply(:clear(@frame))
    :toggle_pin => @apply(:toggle_pin(@frame))
    :shift(by) => @shift(by)
    :resize(by) => @resize(by)
    :fill => @apply(:fill(@frame))
    :nest => @nest()
    :unnest => @apply(:unnest(@frame))
    :add_layer => {
      @sheet.add_layer(@layer, "Layer {@sheet.layers.size + 1}")
      @go_to_layer(@layer)
    }
    :remove_layer => {
      @sheet.remove_layer(@layer)
      @go_to_layer(@layer)
    }
    :restack(by) => {
      @sheet.restack(@layer, by)
      @layer += by
    }
    :mark => @mark = if @mark is none { @frame } else { none }
    :cancel => @mark = none
  }
}

fn App.apply(edit self, move: Move) { @sheet.apply(@layer, move) }

// The selection moves with its holds, so that pressing the key again moves the same ones.
fn App.shift(edit self, by: Nudge) {
  (from, to) = @selection()
  (first, last) = @lane().find_holds(from, to) else fail Refusal.no_hold
  @apply(:shift(from, to, by))

  (low, high) = (@lane().holds[first].start, @lane().holds[last].end() - 1)
  @frame = (@frame + by).clamp(low, high)
  if @mark is some(mark) { @mark = (mark + by).clamp(low, high) }
}

// The cursor stays on a hold that's shortened from under it.
fn App.resize(edit self, by: Nudge) {
  end = @lane().span_at(@frame).end + by
  @apply(:resize(@frame, by))
  @frame = min(@frame, end - 1)
}

fn App.nest(edit self) {
  if @mark is none { fail NoMark {} }
  (from, to) = @selection()
  @apply(:nest(from, to))
  @mark = none
}

// The cursor stops at the ends of the shot.
fn App.go_to(edit self, frame: Int) { @frame = frame.clamp(1, @sheet.length) }

// A selection belongs to one lane, so it ends here.
fn App.go_to_layer(edit self, index: Int) {
  @layer = index.clamp(0, @sheet.layers.size - 1)
  @mark = none
}

fn App.unused_name(self) -> Text {
  var number = 1
  while @tally.drawings.has("A{number}") { number += 1 }
  "A{number}"
}
