// Extends the frame-by-frame model to a whole shot, whose length and layers change between moves.
// The real side is driven by the commands that keys send.
import json
import ./app { App, Command, Question }
import ./lane { Frames }
import ./model { Slots, Spot, Step, crowd, every_move, expect_same, is_fair, model_step, nudge }
import ./send_model { Send, model_send }
import ./sheet { Sheet }
import ./sheet_file

// As with the cursor, a layer or a frame that's past the last means the last.
type Place = Int where 0 <= it <= 3

type Action =
  | move(Place, Step)
  | set_length(Spot)
  | ripple(Place, Spot, is_longer: Bool)
  | add_layer(Place)
  | remove_layer(Place)
  | restack(Place, Bool)
  | send(Place, is_on_all: Bool, cursor: Spot, mark: Spot?, frame: Spot)

// Returns none for an action that's refused.
fn model_action(was: List<Slots>, action: Action, id: Int) -> List<Slots>? {
  var now = copy was
  last = was.size - 1
  match action {
    :move(place, step) => {
      layer = min(place, last)
      now[layer] = try model_step(was[layer], within(step, was[layer].size), id)
    }
    :set_length(length) => for layer, slots in was {
      now[layer] = List.filled_by(length, at => slots[min(at, slots.size - 1)])
      if not is_fair(slots, now[layer], none) { return none }
    }
    :ripple(_, spot, is_longer) => for layer, slots in was {
      at = min(spot, slots.size) - 1
      if is_longer { now[layer].insert(at, slots[at]) } else { _ = now[layer].remove(at) }
      if now[layer].is_empty() or not is_fair(slots, now[layer], none) { return none }
    }
    :add_layer(place) => now.insert(min(place, last), List.filled(was[0].size, none))
    :remove_layer(place) => {
      removed = now.remove(min(place, last))
      if now.is_empty() or removed.any(slot => slot?.is_pinned == true) { return none }
    }
    :restack(place, is_backward) => {
      layer = min(place, last)
      other = layer + nudge(is_backward)
      if other < 0 or other > last { return none }
      now.swap(layer, other)
    }
    :send(place, is_on_all, spot, marked, frame) => {
      (cursor, mark) = (min(spot, was[0].size), marked.map(mark => Int(min(mark, was[0].size))))
      send = Send { layer: min(place, last), is_on_all, cursor, mark, frame }
      :sent(lanes) = model_send(was, send) else return none
      now = lanes
    }
  }

  now
}

fn within(step: Step, length: Frames) -> Step {
  match step {
    :expose(spot, drawing) => :expose(min(spot, length), drawing)
    :clear(spot) => :clear(min(spot, length))
    :toggle_pin(spot) => :toggle_pin(min(spot, length))
    :shift(one, other, is_later) => :shift(min(one, length), min(other, length), is_later)
    :resize(spot, is_longer) => :resize(min(spot, length), is_longer)
    :fill(spot) => :fill(min(spot, length))
    :nest(one, other) => :nest(min(one, length), min(other, length))
    :unnest(spot) => :unnest(min(spot, length))
  }
}

fn commands_for(action: Action) -> List<Command> {
  match action {
    :move(place, step) => to_layer(place) + move_commands(step)
    :set_length(length) => [:ask(:shot_length), :answer("{length}")]
    :ripple(place, spot, is_longer) =>
      to_layer(place) + to_frame(spot) + [:ripple(nudge(is_longer))]
    :add_layer(place) => to_layer(place) + [:add_layer]
    :remove_layer(place) => to_layer(place) + [:remove_layer]
    :restack(place, is_backward) => to_layer(place) + [:restack(nudge(is_backward))]
    :send(place, is_on_all, cursor, mark, frame) => {
      choosing = if mark is some(marked) { marking(marked, cursor) } else { to_frame(cursor) }
      question: Question = if is_on_all { :send_all } else { :send }
      to_layer(place) + choosing + [:ask(question), :answer("{frame}")]
    }
  }
}

fn move_commands(step: Step) -> List<Command> {
  match step {
    :expose(spot, drawing) => to_frame(spot) + [:ask(:drawing), :answer(drawing.name)]
    :clear(spot) => to_frame(spot) + [:clear]
    :toggle_pin(spot) => to_frame(spot) + [:toggle_pin]
    :shift(one, other, is_later) => marking(one, other) + [:shift(nudge(is_later))]
    :resize(spot, is_longer) => to_frame(spot) + [:resize(nudge(is_longer))]
    :fill(spot) => to_frame(spot) + [:fill]
    :nest(one, other) => marking(one, other) + [:nest]
    :unnest(spot) => to_frame(spot) + [:unnest]
  }
}

fn to_layer(place: Place) -> List<Command> { List.filled(place, Command.step_layer(1)) }
fn to_frame(spot: Spot) -> List<Command> { [:first_frame, :step(spot - 1)] }
fn marking(one: Spot, other: Spot) -> List<Command> { to_frame(one) + [:mark] + to_frame(other) }

// The editor and the model, after the same actions.
type Pair { app: App, lanes: List<Slots>, actions: Int = 0 }

fn Pair.act(edit self, action: Action) {
  // Each action starts from the front layer, with nothing marked.
  for _ in @lanes { @app.run(:step_layer(-1)) }
  for command in commands_for(action) { @app.run(command) }

  next = model_action(@lanes, action, @actions)
  expect (@app.refusal is none) == (next is not none)
  if next is some(lanes) { @lanes = lanes }
  @actions += 1
  expect_same(@app.sheet, @app.tally.value, @lanes)
}

fn blank_shot() -> Pair {
  blank: Slots = List.filled(model.length, none)
  Pair { app: App.new(Sheet.new(model.length, "back")), lanes: [blank] }
}

// A crowded lane, behind one that has a cycle to the end of the shot.
fn crowded_shot() -> Pair {
  var pair = blank_shot()
  for step in crowd { pair.act(:move(0, step)) }
  pair.act(:add_layer(0))
  for step in [Step.expose(2, :c), :expose(3, :a), :nest(2, 4)] { pair.act(:move(0, step)) }
  pair
}

test "a shot agrees with the model as its length and its layers change" (actions: List<Action>) {
  var pair = crowded_shot()
  for action in actions { pair.act(action) }
  expect json.decode_saved<Sheet>(sheet_file.to_json(pair.app.sheet)) == pair.app.sheet
}

test "every move agrees with the model after each change to the shot" {
  var pair = crowded_shot()
  pair.act(:move(1, :toggle_pin(4)))
  pair.act(:move(1, each(Step.clear(8), :toggle_pin(8))))
  pair.act(
    each(
      Action.set_length(5),
      :set_length(6),
      :set_length(8),
      :ripple(0, 8, true),
      :ripple(0, 9, false),
      :add_layer(0),
      :remove_layer(0),
      :remove_layer(1),
      :restack(0, true),
    )
  )

  for move in every_move() {
    var tried = copy pair
    tried.act(:move(1, move))
    tried.act(:set_length(model.length))
  }
}

test "any two ripples on a crowded shot agree with the model, wherever its pin is" {
  var pair = crowded_shot()
  pair.act(:move(1, :toggle_pin(each(1, 4, 5, 6, 8))))  // Frame 5 is blank, so that pins nothing.
  (first, second) = (each(false, true), each(false, true))
  for one in 1..=model.length {
    for other in 1..=model.length {
      var tried = copy pair
      tried.act(:ripple(0, one, first))
      tried.act(:ripple(1, other, second))
    }
  }
}

// Tries one send from the front layer to each frame, and also compares why it's refused.
fn Pair.send_everywhere(self, is_on_all: Bool, cursor: Spot, mark: Spot?) {
  for frame in 1..=model.length {
    var tried = copy self
    tried.act(:send(0, is_on_all, cursor, mark, frame))
    said = tried.app.refusal else ""
    match model_send(@lanes, Send { layer: 0, is_on_all, cursor, mark, frame }) {
      :sent(_) => expect tried.app.frame == frame and tried.app.mark is none
      :no_hold => expect said.contains("no drawing")
      :anchored => expect said.contains("is pinned") or said.contains("starts on frame 1")
      :no_room(allowed) => expect said.ends_with(" {allowed[0]} to {allowed[allowed.size - 1]}.")
    }
  }
}

fn Pair.add_layer(edit self, steps: [Step]) {
  @act(:add_layer(0))
  for step in steps { @act(:move(0, step)) }
}

test "every send on a crowded lane agrees with the model" {
  var pair = crowded_shot()
  pair.act(:restack(0, true))
  pair.act(:move(0, :toggle_pin(each(1, 4, 8))))
  is_on_all = each(false, true)
  for cursor in 1..=model.length {
    pair.send_everywhere(is_on_all, cursor, none)
    for mark in 1..=cursor { pair.send_everywhere(is_on_all, cursor, mark) }
  }
}

test "T agrees with the model wherever another layer's cycle lies, even across an anchor" {
  start = each(1..model.length)
  for end in start + 2..=model.length + 1 {
    for pass in 2..=end - start {
      var pair = blank_shot()
      pair.add_layer([:expose(start, :a), :nest(start, start + pass - 1)])
      if end <= model.length { pair.act(:move(0, :clear(end))) }
      pair.add_layer([:expose(2, :a), :expose(5, :b), :expose(6, :c), :expose(9, :a)])
      for pin in [1, 2, 9] {  // Frame 1 is blank, so at first nothing is pinned.
        pair.act(:move(0, :toggle_pin(pin)))
        for mark in [none, some(5), some(6)] { pair.send_everywhere(true, 5, mark) }
      }
    }
  }
}

test "after T, a shot without cycles needs exactly the same pictures" (
  steps: List<(Place, Step)>,
  mark: Spot?,
  frame: Spot,
) {
  var pair = blank_shot()
  pair.add_layer([:expose(2, :a), :expose(5, :b)])
  for (place, step) in steps {
    if step is not :nest(_, _) { pair.act(:move(place, step)) }
  }

  needed = pictures(pair.app.sheet)
  for cursor in 1..=model.length {
    pair.act(:send(0, true, cursor, mark, frame))
    expect pictures(pair.app.sheet) == needed
  }
}

fn pictures(shot: Sheet) -> Set<List<Text>> {
  Set.of(List.filled_by(shot.length, at => shot.picture_at(at + 1)))
}
