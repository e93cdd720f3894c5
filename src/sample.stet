// A shot to try the keys on: a ball bounces behind waving grass, and lands on each beat.
import ./sheet { Sheet }

const bounce_frames = 16
const bounces = 3

// Each drawing comes up this many frames after the ball lands.
const ball = [(0, "Squash"), (2, "B1"), (4, "B2"), (6, "Top"), (12, "B2"), (14, "B1")]
const shadow = [(0, "S1"), (4, "S2"), (14, "S1")]
const grass = [(0, "G1"), (2, "G2"), (4, "G3")]

pub fn bouncing_ball() -> Sheet {
  build() catch _ { panic("every move in the sample is allowed") }
}

fn build() -> Sheet {
  var shot = Sheet.new(bounces * bounce_frames, "Sky")
  shot.apply(0, :expose(1, "Sky"))

  shot.add_layer(0, "Shadow")
  expose_all(edit shot, 1, shadow)
  shot.apply(0, :nest(1, bounce_frames))

  shot.add_layer(0, "Ball")
  for beat in 1..=shot.length by bounce_frames {
    expose_all(edit shot, beat, ball)
    shot.apply(0, :toggle_pin(beat))
  }

  shot.add_layer(0, "Grass")
  expose_all(edit shot, 1, grass)
  shot.apply(0, :nest(1, 6))
  shot
}

fn expose_all(edit shot: Sheet, start: Int, drawings: [(Int, Str)]) {
  for (offset, name) in drawings { shot.apply(0, :expose(start + offset, name)) }
}
