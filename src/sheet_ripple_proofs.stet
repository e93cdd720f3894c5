// Why adding a frame to a shot without cycles needs no new picture.
part of sheet

proof fn shows_added_frame_twice(was: Sheet, now: Sheet, added: Int, frame: Int) {
  require is_rippled(was, now, added, 1) and not was.has_cycle()
  claim now.shown_at(frame) == was.shown_at(if frame > added { frame - 1 } else { frame })

  source = if frame > added { frame - 1 } else { frame }
  stacks_alike(was.layers, now.layers, source, frame)
}
