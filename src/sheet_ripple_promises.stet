// What adding a frame or taking one out has to leave on the sheet, and when it has to be allowed.
part of sheet

pub spec fn Sheet.can_ripple(self, frame: Int, by: lane.Nudge) -> Bool {
  1 <= @length + by <= max_length and every layer in @layers { layer.lane.can_ripple(frame, by) }
}

pub spec fn is_rippled(was: Sheet, now: Sheet, frame: Int, by: lane.Nudge) -> Bool {
  now.length == was.length + by
    and now.layers.size == was.layers.size
    and every index, layer in was.layers {
      now.layers[index].name == layer.name
        and lane.is_rippled(layer.lane.value, now.layers[index].lane.value, frame, by)
    }
}

// Holds that started together still do, and one that started before another still doesn't start
// after it.
pub proof fn rippling_keeps_step(was: Sheet, now: Sheet, frame: Int, by: lane.Nudge) {
  require is_rippled(was, now, frame, by)
  claim every one, layer in was.layers {
    every other, neighbor in was.layers {
      every i, hold in layer.lane.holds {
        every j, beside in neighbor.lane.holds {
          if hold.start <= beside.start {
            now.layers[one].lane.holds[i].start <= now.layers[other].lane.holds[j].start
          }
        }
      }
    }
  }
}

// After a frame is added, a shot without cycles needs exactly the same pictures.
pub proof fn adding_keeps_pictures(was: Sheet, now: Sheet, added: Frames) {
  require is_rippled(was, now, added, 1) and added <= was.length and not was.has_cycle()
  claim has_pictures_of(now, was) and has_pictures_of(was, now)

  prove every frame in 1..=was.length {
    any own in 1..=now.length { now.shown_at(own) == was.shown_at(frame) }
  } by {
    shows_added_frame_twice(was, now, added, if frame > added { frame + 1 } else { frame })
  }

  // The other half: no picture is new.
  prove every frame in 1..=now.length {
    any own in 1..=was.length { was.shown_at(own) == now.shown_at(frame) }
  } by {
    shows_added_frame_twice(was, now, added, frame)
  }
}

// A frame that was added can be taken out again, and that gives back exactly the same sheet.
pub proof fn taking_out_undoes_adding(was: Sheet, longer: Sheet, now: Sheet, frame: Int) {
  require was.can_ripple(frame, 1) and is_rippled(was, longer, frame, 1)
  claim longer.can_ripple(frame, -1)
  claim if is_rippled(longer, now, frame, -1) { now == was }
}
