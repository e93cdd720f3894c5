// What the program says to the person who uses it.
import ./lane { Refusal }
import ./sheet { LayerRefusal }

pub fn refusal(reason: Refusal) -> Text {
  match reason {
    :pinned(hold) => "Refused: {hold.drawing} is pinned to frame {hold.start}."
    :squeezed(hold) => "Refused: {hold.drawing} at frame {hold.start} would have no frames."
    :outside_shot => "Refused: that would run outside the shot."
    :no_hold => "There's no drawing here."
  }
}

pub table layer_refusal(reason: LayerRefusal) -> Text {
  :only_layer       => "Refused: a sheet needs a layer."
  :already_in_front => "This layer is already in front."
  :already_at_back  => "This layer is already at the back."
}
