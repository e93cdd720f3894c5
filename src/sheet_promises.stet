// What a sheet's frames show, and the terms that the rules of sends and of ripples share.
part of sheet

// The drawings that are up in a frame, from front to back.
pub spec fn Sheet.shown_at(self, frame: Int) -> List<Text> {
  @layers.filter_map(layer => layer.lane.shown_at(frame))
}

spec fn Sheet.has_cycle(self) -> Bool {
  any layer in @layers {
    any hold in layer.lane.holds { hold.content is :cycle(_) }
  }
}

// Whether `shot` shows every picture that `other` does.
spec fn has_pictures_of(shot: Sheet, other: Sheet) -> Bool {
  every frame in 1..=other.length {
    any own in 1..=shot.length { shot.shown_at(own) == other.shown_at(frame) }
  }
}
