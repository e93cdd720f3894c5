// The editor's questions and refusals, and how it describes a sheet. The list of keys is in
// keys.stet, and the command line's errors are in main.stet.
import ./app { Mistake, Question }
import ./lane { Refusal, max_cycle_depth }
import ./sheet { Anchored, LayerRefusal, RippleRefusal, Sheet, max_length }
import ./spacing { NoRoom }
import ./tally { Tally }

pub const longest_shot = "{max_length.with_commas()} frames (an hour)"

pub const length_refusal =
  "The length has to be a whole number of frames, from 1 to {max_length.with_commas()} (an hour)."

fn frames(count: Int) -> Text { count.with_noun("frame", "frames") }

pub table prompt(question: Question) -> Str {
  :drawing     => "Drawing:"
  :layer_name  => "Layer's name:"
  :shot_length => "Frames in the shot:"
  :send        => "Send to frame:"
  :send_all    => "Send on all layers to frame:"
}

pub table mistake(made: Mistake) -> Text {
  :no_mark         => "Press v on the first frame of the cycle, and then c on its last."
  :nothing_to_undo => "There's nothing to undo."
  :nothing_to_redo => "There's nothing to redo."
  :bad_length      => length_refusal
  :bad_frame       => "Refused: type a frame's number, or +4 or -4 from where the hold starts."
}

// Give the layer if it may not be the cursor's.
pub fn refusal(reason: Refusal, layer: Str? = none) -> Text {
  on_layer = if layer is some(name) { " on {name}" } else { "" }
  match reason {
    :pinned(hold) => "Refused: {hold.content.pose()}{on_layer} is pinned to frame {hold.start}."
    :pinned_inside(hold) =>
      "Refused: {hold.content.pose()} is pinned, so it can only come first in a cycle."
    :squeezed(hold) => match hold.content {
      :drawing(name) => "Refused: {name} at frame {hold.start}{on_layer} would have no frames."
      :cycle(pass) => "Refused: the cycle at frame {hold.start}{on_layer} "
        + "needs {frames(pass.length)} for a whole pass."
    }
    :outside_shot => "Refused: that would run outside the shot."
    :too_deep => "Refused: cycles can nest only {max_cycle_depth} deep."
    :no_cycle => "There's no cycle here."
    :no_hold => "There's no drawing here."
  }
}

pub table layer_refusal(reason: LayerRefusal) -> Text {
  :only_layer       => "Refused: a sheet needs a layer."
  :already_in_front => "This layer is already in front."
  :already_at_back  => "This layer is already at the back."
}

pub fn ripple_refusal(reason: RippleRefusal) -> Text {
  match reason {
    :length(:too_short) => "Refused: a shot needs a frame."
    :length(:too_long) => "Refused: a shot can't be longer than {longest_shot}."
    :on_layer(layer, cause) => refusal(cause, layer)
  }
}

pub fn anchored(anchor: Anchored) -> Text {
  match anchor {
    :first_frame => "Refused: a hold that starts on frame 1 has to stay there."
    :pin(pin) => "Refused: {pin.pose} on {pin.layer} is pinned to frame {pin.frame}."
  }
}

pub fn no_room(room: NoRoom) -> Text {
  (earliest, latest) = (room.earliest.with_commas(), room.latest.with_commas())
  "Refused: there's only room for it to start from frame {earliest} to {latest}."
}

pub fn totals(shot: Sheet, counted: Tally) -> Text {
  // Whatever shows these totals has to prove that they aren't out of date.
  proved require counted.is_of(shot)

  [
    frames(shot.length),
    counted.drawings.size.with_noun("drawing", "drawings"),
    counted.picture_count().with_noun("picture", "pictures"),
  ].join(" · ")
}

// Describes the hold or the blank that a frame is part of.
pub fn hold_at(layer: sheet.Layer, frame: Int) -> Text {
  span = layer.lane.span_at(frame)
  timing = "{frames(span.frames())} from {span.start}"
  hold =
    layer.lane.holds[layer.lane.find_hold(frame) else return "{layer.name}: blank for {timing}"]
  what = match hold.content {
    :drawing(name) => name
    :cycle(pass) => "a cycle of {frames(pass.length)},"
  }

  "{layer.name}: {what} for {timing}{if hold.is_pinned { ", pinned" } else { "" }}"
}

pub fn picture_at(shot: Sheet, frame: Int) -> Text { shot.picture_at(frame).join(" over ") }
