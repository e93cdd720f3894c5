// Why two sheets show the same picture when each of their lanes shows the same drawing.
part of sheet

proof fn stacks_alike(was: [Layer], now: [Layer], frame: Int, moved: Int) {
  require now.size == was.size
  require every index, layer in was {
    now[index].lane.shown_at(moved) == layer.lane.shown_at(frame)
  }

  claim now.filter_map(layer => layer.lane.shown_at(moved))
    == was.filter_map(layer => layer.lane.shown_at(frame))

  if was.size > 0 {
    stacks_alike(was[..was.size - 1], now[..now.size - 1], frame, moved)
  }
}
