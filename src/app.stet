// The state of the editor, and what each command does to it. It draws nothing.
part app_promises

import unicode
import ./lane { Frames, Lane, Move, Name, Nudge, Refusal }
import ./marks
import ./names
import ./sheet {
  Anchored, LayerRefusal, LengthRefusal, RippleRefusal, Scope, Send, Sheet, max_length,
}
import ./spacing { NoRoom }
import ./tally { Tally }
import ./typed_number
import ./wording

pub const frames_per_second = 24

pub type Command =
  | step(frames: Int)
  | first_frame
  | last_frame
  | previous_hold
  | next_hold
  | step_layer(Nudge)
  | new_drawing
  | clear
  | toggle_pin
  | shift(Nudge)
  | resize(Nudge)
  | fill
  | ripple(Nudge)
  | nest
  | unnest
  | add_layer
  | remove_layer
  | restack(Nudge)
  | undo
  | redo
  | mark
  | ask(Question)
  | answer(Text)
  | cancel

pub type Question = drawing | layer_name | shot_length | send | send_all

// A command that makes no sense as it was given.
pub type Mistake = no_mark | nothing_to_undo | nothing_to_redo | bad_length | bad_frame

pub type App {
  pub readonly sheet: Sheet,
  pub readonly tally: Frozen<Tally>,
  // The columns that each lane's names need, so that moving the cursor doesn't measure them again.
  pub readonly widths_needed: List<Int>,
  pub readonly layer: Size = 0,
  pub readonly frame: Frames = 1,
  // The frames from here to the cursor are selected.
  pub readonly mark: Frames? = none,
  pub readonly question: Question? = none,
  // The answer so far.
  pub typed: Text = "",
  // Why the last command was refused.
  pub readonly refusal: Text? = none,
  pub shows_help: Bool = false,
  pub prints_on_exit: Bool = false,
  undoable: List<Version> = [],
  redoable: List<Version> = [],
}
  claim @sheet.length <= max_length

  // The counts and the widths are never out of date.
  claim @tally.is_of(@sheet)
  claim are_widths_of(@widths_needed, @sheet)

// A sheet, and where the cursor was on it.
type Version { sheet: Frozen<Sheet>, layer: Size, frame: Frames }
  claim @sheet.length <= max_length

pub fn App.new(take opened: Sheet) -> App {
  proved require opened.length <= max_length
  claim result.has_cursor_on_sheet() and not result.has_been_edited()

  widths_needed = opened.layers.map(layer => marks.width_needed(layer.lane.value))
  App { tally: Frozen.of(Tally.new(opened)), widths_needed, sheet: opened }
}

// The lane that the cursor is in.
pub fn App.lane(self) -> read Lane { @sheet.layers[@layer].lane.value }

// Whether the sheet has been changed since it was opened, even if that has been undone.
pub fn App.has_been_edited(self) -> Bool { not @undoable.is_empty() or not @redoable.is_empty() }

// Returns the first and the last selected frame. With no mark, both are the cursor's.
pub fn App.selection(self) -> (Frames, Frames) {
  mark = @mark else @frame
  (min(mark, @frame), max(mark, @frame))
}

pub fn App.run(edit self, command: Command) {
  // A command that's refused leaves the sheet and its history alone.
  claim if @refusal is not none { has_same_work(old self, self) }

  // Any other keeps every pin but the one that it takes off, unless it goes back or forward in the
  // history.
  claim if @refusal is none and command is not :undo | :redo {
    keeps_every_pin(old self, @sheet, command)
  }

  claim if @refusal is none { follows_history(old self, self, command) }
  claim if command is :undo { (@refusal is none) == (old @undoable.size > 0) }
  claim if command is :redo { (@refusal is none) == (old @redoable.size > 0) }

  // No change is forgotten when it comes to saving, and nothing else is taken for one.
  claim @has_been_edited() == ((old self).has_been_edited() or @sheet != old @sheet)

  // A new drawing isn't taken for one that's already on the sheet.
  claim if command is :new_drawing and @refusal is none {
    @lane().shown_at(@frame) is some(name) and not (old @tally).drawings.has(name)
  }

  // Looking around changes nothing, and no drawing is lost to a change of timing.
  claim if command.only_looks() { has_same_work(old self, self) }
  claim if command is :shift(_) | :resize(_) | :fill { retimes_one_lane(old self, @sheet) }

  // A pose that's sent starts on the cursor's new frame, and nothing is marked.
  claim if command is :answer(_) and @refusal is none { sends_as_asked(old self, self) }

  // A frame is added or taken out at the cursor whenever every layer allows it.
  claim if command is :ripple(by) { ripples_at_cursor(old self, self, by) }

  // The screen and the next command look up the layer and the frame that the cursor is on.
  claim if (old self).has_cursor_on_sheet() { @has_cursor_on_sheet() }

  // Restacking changes nobody's timing.
  claim if command is :restack(_) { is_permutation(@sheet.layers, old @sheet.layers) }

  @refusal = none
  @try_command(command) catch e {
    @refusal = match e {
      Refusal(reason) => wording.refusal(reason)
      Mistake(mistake) => wording.mistake(mistake)
      LayerRefusal(reason) => wording.layer_refusal(reason)
      LengthRefusal(_) => wording.length_refusal
      RippleRefusal(reason) => wording.ripple_refusal(reason)
      Anchored(anchor) => wording.anchored(anchor)
      NoRoom(room) => wording.no_room(room)
    }
  }
}

// Every change to the sheet goes through here, except for undo and redo. `change` also gets the
// index of the cursor's layer.
fn App.change_sheet<E>(edit self, change: fn(edit Sheet, Size) fails E) {
  var changed = copy @sheet
  change(edit changed, @layer)
  if changed == @sheet { return }
  @undoable.push(@version())
  @redoable.clear()
  @set_sheet(changed)
}

fn App.set_sheet(edit self, take current: Sheet) {
  proved require current.length <= max_length
  claim @sheet == current and @undoable == old @undoable and @redoable == old @redoable

  widths = @widths_for(current)
  (@tally, @widths_needed, @sheet) = (Frozen.of(Tally.new(current)), widths, current)
}

// Most changes are to one lane, and only that is measured again.
fn App.widths_for(self, changed: Sheet) -> List<Int> {
  claim are_widths_of(result, changed)

  List.filled_by(changed.layers.size, i => {
    is_same = i < @sheet.layers.size and @sheet.layers[i].lane == changed.layers[i].lane
    if is_same { @widths_needed[i] } else { marks.width_needed(changed.layers[i].lane.value) }
  })
}

fn App.version(self) -> Version {
  Version { sheet: Frozen.of(@sheet), layer: @layer, frame: @frame }
}

// Returns the version that it replaces.
fn App.restore(edit self, version: Version) -> Version {
  current = @version()
  @set_sheet(version.sheet.value)
  (@layer, @frame, @mark) = (version.layer, version.frame, none)
  current
}

fn App.try_command(edit self, command: Command) {
  claim if succeeds and command is not :undo | :redo { keeps_every_pin(old self, @sheet, command) }
  claim if succeeds { follows_history(old self, self, command) }
  claim if succeeds and command is :answer(_) { sends_as_asked(old self, self) }

  match command {
    :step(frames) => @go_to(@frame + frames)
    :first_frame => @go_to(1)
    :last_frame => @go_to(@sheet.length)
    :previous_hold => @go_to(@lane().span_at(max(@frame - 1, 1)).start)
    :next_hold => @go_to(@lane().span_at(@frame).end)
    :step_layer(by) => @go_to_layer(@layer + by)
    :new_drawing => @apply(:expose(@frame, names.new_drawing(@lane(), @frame, @tally.drawings)))
    :clear => @apply(:clear(@frame))
    :toggle_pin => @apply(:toggle_pin(@frame))
    :shift(by) => @shift(by)
    :resize(by) => @resize(by)
    :fill => @apply(:fill(@frame))
    :ripple(by) => @ripple(by)
    :nest => @nest()
    :unnest => @apply(:unnest(@frame))
    :add_layer => {
      @change_sheet((edit shot, layer) => shot.add_layer(layer, names.new_layer(shot)))
      @go_to_layer(@layer)
    }
    :remove_layer => {
      @change_sheet((edit shot, layer) => shot.remove_layer(layer))
      @go_to_layer(@layer)
    }
    :restack(by) => {
      @change_sheet((edit shot, layer) => shot.restack(layer, by))
      @layer += by
    }
    :undo => {
      earlier = @undoable.pop() else fail Mistake.nothing_to_undo
      @redoable.push(@restore(earlier))
    }
    :redo => {
      later = @redoable.pop() else fail Mistake.nothing_to_redo
      @undoable.push(@restore(later))
    }
    :mark => @mark = if @mark is none { @frame } else { none }
    :ask(question) => (@question, @typed) = (question, "")
    :answer(typed) => @answer(unicode.trim(typed))
    :cancel => if @question is none { @mark = none } else { @question = none }
  }
}

fn App.apply(edit self, move: Move) { @change_sheet((edit shot, layer) => shot.apply(layer, move)) }

// The selection moves with its holds, so that pressing the key again moves the same ones.
fn App.shift(edit self, by: Nudge) {
  (from, to) = @selection()
  (first, last) = @lane().find_holds(from, to) else fail Refusal.no_hold
  @apply(:shift(from, to, by))

  (low, high) = (@lane().holds[first].start, @lane().holds[last].end() - 1)
  @frame = (@frame + by).clamp(low, high)
  if @mark is some(mark) { @mark = (mark + by).clamp(low, high) }
}

// The cursor stays on a hold that's shortened from under it.
fn App.resize(edit self, by: Nudge) {
  end = @lane().span_at(@frame).end + by
  @apply(:resize(@frame, by))
  @frame = min(@frame, end - 1)
}

fn App.ripple(edit self, by: Nudge) {
  frame = @frame
  @change_sheet((edit shot, _) => shot.ripple(frame, by))
  @go_to(frame)
  @mark = none
}

fn App.nest(edit self) {
  if @mark is none { fail Mistake.no_mark }
  (from, to) = @selection()
  @apply(:nest(from, to))
  @mark = none
}

// An empty answer withdraws the question, except that a send refuses it.
fn App.answer(edit self, typed: Str) {
  question = @question.take() else return
  match (question, Name.of(typed)) {
    (:send, _) => @send(:one_layer(@layer), typed)
    (:send_all, _) => @send(:all_layers, typed)
    (_, none) => {}
    (:drawing, some(name)) => @apply(:expose(@frame, names.as_spelled(name, @tally.drawings)))
    (:layer_name, some(name)) => @change_sheet((edit shot, layer) => shot.rename_layer(layer, name))
    (:shot_length, _) => @set_length(typed)
  }
}

fn App.set_length(edit self, typed: Str) {
  wanted = typed_number.parse(typed) else fail Mistake.bad_length
  @change_sheet((edit shot, _) => shot.set_length(wanted.applied_to(shot.length)))
  @go_to(@frame)
  @mark = none
}

// Without a mark only the hold's start is sent, and its end is respaced like any other cut.
fn App.send(edit self, scope: Scope, typed: Str) {
  proved require scope.has(@layer)

  wanted = typed_number.parse(typed) else fail Mistake.bad_frame
  (from, to) = @selection()
  (first, last) = @lane().find_holds(from, to) else fail Refusal.no_hold
  start = @lane().holds[first].start
  end = if @mark is none { start } else { @lane().holds[last].end() }
  frame = wanted.applied_to(start)
  @change_sheet((edit shot, _) => shot.send(Send { scope, start, end, frame }))
  (@frame, @mark) = (frame, none)
}

// The cursor stops at the ends of the shot.
fn App.go_to(edit self, frame: Int) { @frame = frame.clamp(1, @sheet.length) }

// A selection belongs to one lane, so it ends here.
fn App.go_to_layer(edit self, index: Int) {
  @layer = index.clamp(0, @sheet.layers.size - 1)
  @mark = none
}
