// Why the frames that the count skips can show no new picture.
part of tally

// From the frame `start` up to `end`, the lane shows the same thing every `period` frames.
spec fn repeats(shown: Lane, start: Int, end: Int, period: Int) -> Bool {
  every frame in start + period..end { shown.shown_at(frame) == shown.shown_at(frame - period) }
}

proof fn repeats_after_rounds(shown: Lane, start: Int, own: Rhythm, frame: Int, rounds: Int) {
  require own.period >= 1 and rounds >= 0 and repeats(shown, start, own.end, own.period)
  require start + rounds * own.period <= frame < own.end
  claim shown.shown_at(frame) == shown.shown_at(frame - rounds * own.period)

  decreases rounds

  if rounds > 0 {
    repeats_after_rounds(shown, start, own, frame - own.period, rounds - 1)
  }
}

// A lane also repeats at any multiple of its own period, and at one too long to come round at all.
proof fn repeats_in_common(shown: Lane, start: Int, own: Rhythm, common: Rhythm) {
  require own.period >= 1 and repeats(shown, start, own.end, own.period)
  require common.period >= 1 and common.end <= own.end
  require common.period % own.period == 0 or start + common.period >= common.end
  claim repeats(shown, start, common.end, common.period)

  prove every frame in start + common.period..common.end {
    shown.shown_at(frame) == shown.shown_at(frame - common.period)
  } by {
    repeats_after_rounds(shown, start, own, frame, common.period / own.period)
  }
}

// While every lane repeats, each frame's picture was already there in the first round.
proof fn is_in_first_round(shot: Sheet, start: Int, common: Rhythm, frame: Int) {
  require common.period >= 1 and start <= frame < common.end
  require every layer in shot.layers { repeats(layer.lane.value, start, common.end, common.period) }
  claim shot.shown_at(frame) == shot.shown_at(start + (frame - start) % common.period)

  decreases frame - start

  if frame >= start + common.period {
    prove shot.shown_at(frame) == shot.shown_at(frame - common.period)
    is_in_first_round(shot, start, common, frame - common.period)
  }
}

proof fn later_rounds_add_nothing(
  pictures: Map<List<Text>, Picture>,
  shot: Sheet,
  start: Int,
  common: Rhythm,
) {
  require common.period >= 1 and 1 <= start < common.end
  require every layer in shot.layers { repeats(layer.lane.value, start, common.end, common.period) }
  require lists_pictures(pictures, shot, min(start + common.period, common.end))
  claim lists_pictures(pictures, shot, common.end)

  prove every frame in start..common.end {
    shot.shown_at(frame) == shot.shown_at(start + (frame - start) % common.period)
  } by {
    is_in_first_round(shot, start, common, frame)
  }

  round_end = min(start + common.period, common.end)
  prove every frame in round_end..common.end { not is_new_picture(shot, frame) }
}
