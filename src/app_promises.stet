// What a command may do to the sheet and to its history.
part of app

spec fn has_same_work(was: App, now: App) -> Bool {
  now.sheet == was.sheet and now.undoable == was.undoable and now.redoable == was.redoable
}

// The cursor and the mark are on the sheet, and so is the cursor that undo or redo would bring
// back.
spec fn App.has_cursor_on_sheet(self) -> Bool {
  is_on(@sheet, @layer, @frame)
    and is_on(@sheet, @layer, @mark else @frame)
    and (every past in @undoable { is_on(past.sheet.value, past.layer, past.frame) })
    and every next in @redoable { is_on(next.sheet.value, next.layer, next.frame) }
}

spec fn is_on(shot: Sheet, layer: Size, frame: Frames) -> Bool {
  layer < shot.layers.size and frame <= shot.length
}

spec fn are_widths_of(widths: [Int], shot: Sheet) -> Bool {
  opaque

  widths.size == shot.layers.size
    and every i, layer in shot.layers { widths[i] == marks.width_needed(layer.lane.value) }
}

spec fn Command.only_looks(self) -> Bool {
  self is :step(_) | :first_frame | :last_frame | :previous_hold | :next_hold | :step_layer(_)
    or self is :mark | :ask(_) | :cancel
}

// The cursor's lane has the same holds in the same order, and the other layers are as they were.
spec fn retimes_one_lane(was: App, now: Sheet) -> Bool {
  now.layers.size == was.sheet.layers.size and every index, layer in was.sheet.layers {
    if index == was.layer {
      lane.is_retiming(layer.lane.holds, now.layers[index].lane.holds)
    } else {
      now.layers[index] == layer
    }
  }
}

// If the question was where to send the selected holds, they've been sent to where the cursor is.
spec fn sends_as_asked(was: App, now: App) -> Bool {
  scope: Scope = match was.question {
    some(:send) => :one_layer(was.layer)
    some(:send_all) => :all_layers
    else => return true
  }

  held = was.sheet.layers.get(was.layer)?.lane else return false
  (from, to) = was.selection()
  (first, last) = held.find_holds(from, to) else return false
  now.mark is none and any send: Send {
    send.scope == scope
      and send.start == held.holds[first].start
      and send.frame == now.frame
      and send.end == (if was.mark is none { send.start } else { held.holds[last].end() })
      and sheet.is_sent(was.sheet, now.sheet, send)
  }
}

// The cursor keeps its place if the shot still has it. Only a refusal keeps the mark.
spec fn ripples_at_cursor(was: App, now: App, by: Nudge) -> Bool {
  now.layer == was.layer
    and if was.sheet.can_ripple(was.frame, by) {
      now.refusal is none
        and sheet.is_rippled(was.sheet, now.sheet, was.frame, by)
        and now.frame == min(was.frame, now.sheet.length)
        and now.mark is none
    } else {
      now.refusal is not none and now.frame == was.frame and now.mark == was.mark
    }
}

// Each pinned pose is still pinned to its frame, on the same layer.
spec fn keeps_every_pin(was: App, now: Sheet, command: Command) -> Bool {
  every index, layer in was.sheet.layers {
    every hold in layer.lane.holds {
      if hold.is_pinned and not unpins(was, command, index, hold) {
        place_after(was, command, index) is some(place)
          and 0 <= place < now.layers.size
          and now.layers[place].lane.has_pin_of(hold)
      }
    }
  }
}

spec fn unpins(was: App, command: Command, index: Int, hold: lane.Hold) -> Bool {
  command is :toggle_pin and index == was.layer and hold.start <= was.frame < hold.end()
}

// Where the layer at this index is in the stack after a command, or none if that deletes it.
spec fn place_after(was: App, command: Command, index: Int) -> Int? {
  match command {
    :add_layer if index >= was.layer => index + 1
    :remove_layer if index == was.layer => none
    :remove_layer if index > was.layer => index - 1
    :restack(by) if index == was.layer => index + by
    :restack(by) if index == was.layer + by => was.layer
    else => index
  }
}

// Each change can be undone, and ends what could be redone. Undo and redo bring back exactly the
// sheet that was stored, and store the one that they replace.
spec fn follows_history(was: App, now: App, command: Command) -> Bool {
  match command {
    :undo => has_on_top(was.undoable, now.sheet, now.undoable)
      and has_on_top(now.redoable, was.sheet, was.redoable)
    :redo => has_on_top(was.redoable, now.sheet, now.redoable)
      and has_on_top(now.undoable, was.sheet, was.undoable)
    else => if now.sheet == was.sheet {
      has_same_work(was, now)
    } else {
      has_on_top(now.undoable, was.sheet, was.undoable) and now.redoable.is_empty()
    }
  }
}

// Whether `versions` is `rest` with a version of this sheet after it.
spec fn has_on_top(versions: [Version], top: Sheet, rest: [Version]) -> Bool {
  versions.size == rest.size + 1
    and versions[..rest.size] == rest
    and versions[rest.size].sheet.value == top
}

// When `i` has added a frame, `d` straight afterwards gives back exactly the sheet that was there.
pub fn d_takes_back_i(was: App) -> Bool {
  claim if was.has_cursor_on_sheet() { result }

  var now = copy was
  now.run(:ripple(1))
  if now.refusal is not none { return true }
  spec longer = now.sheet
  now.run(:ripple(-1))
  proof sheet.taking_out_undoes_adding(was.sheet, longer, now.sheet, was.frame)
  now.refusal is none and now.sheet == was.sheet
}
