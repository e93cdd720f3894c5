// What the rules about holds mean for the frames that an audience sees.
part of lane

// A hold's first frame shows its pose.
proof fn opens_on_its_pose(lane: Lane, index: Int) {
  require 0 <= index < lane.holds.size
  claim lane.drawing_at(lane.holds[index].start) == some(lane.holds[index].content.pose())

  if lane.holds[index].content is :cycle(pass) { opens_on_its_pose(pass, 0) }
}

// Wherever a hold's pin is kept, its first frame shows the drawing that it did before.
pub proof fn kept_pin_is_on_time(was: Lane, now: Lane, index: Size) {
  require index < was.holds.size and now.has_pin_of(was.holds[index])
  claim now.drawing_at(was.holds[index].start) == was.drawing_at(was.holds[index].start)

  if now.holds.find_where(kept => kept.start == was.holds[index].start) is some(kept) {
    opens_on_its_pose(now, kept)
  }
}

// After any move that keeps the pins, each pinned frame shows the drawing that it did before.
pub proof fn pinned_poses_are_on_time(was: Lane, now: Lane) {
  require keeps_pins(was, now)
  claim every hold in was.holds {
    if hold.is_pinned { now.drawing_at(hold.start) == was.drawing_at(hold.start) }
  }

  prove every i in 0..was.holds.size {
    was.drawing_at(was.holds[i].start) == some(was.holds[i].content.pose())
  } by {
    opens_on_its_pose(was, i)
  }
}

// Every drawing in a lane is seen in some frame, however deep in cycles it is.
pub proof fn every_drawing_is_seen(lane: Lane, name: Text) {
  require lane.has_drawing(name)
  claim any frame in 1..=lane.length { lane.drawing_at(frame) == some(name) }

  prove lane.drawing_at(first_frame_of(lane, name)) == some(name)
}

spec fn first_frame_of(lane: Lane, name: Text) -> Int {
  claim if lane.has_drawing(name) {
    1 <= result <= lane.length and lane.drawing_at(result) == some(name)
  }

  index = lane.holds.find_where(hold => match hold.content {
    :drawing(held) => held == name
    :cycle(pass) => pass.has_drawing(name)
  }) else return 0

  hold = lane.holds[index]
  match hold.content {
    :drawing(_) => hold.start
    :cycle(pass) => hold.start + first_frame_of(pass, name) - 1
  }
}

// No frame shows a drawing that isn't counted as the lane's.
pub proof fn every_frame_is_counted(lane: Lane, frame: Int, name: Text) {
  require lane.drawing_at(frame) == some(name)
  claim lane.has_drawing(name)

  if lane.find_hold(frame) is some(i) and lane.holds[i].content is :cycle(pass) {
    every_frame_is_counted(pass, lane.holds[i].frame_in(pass, frame), name)
  }
}

// A pass shows what its holds do when they're placed in a lane.
proof fn pass_shows_as_placed(pass: Lane, lane: Lane, first: Size, last: Size, frame: Int) {
  require first <= last < lane.holds.size and 1 <= frame <= pass.length
  require is_placed(pass, lane.holds[first].start, lane.holds[first..=last])
  require lane.holds[first].start + pass.length <= lane.start_of(last + 1)
  claim pass.shown_at(frame) == lane.shown_at(lane.holds[first].start + frame - 1)
}

// Putting a cycle in place of its holds changes only the frames of its repeats.
proof fn nesting_repeats_the_pass(was: Lane, now: Lane, first: Size, last: Size, to: Int) {
  require first <= last < was.holds.size and first < now.holds.size and now.length == was.length
  require now.holds == was.holds[..first] + [now.holds[first]] + was.holds[last + 1..]
  require now.holds[first].start == was.holds[first].start
  require now.holds[first].end() == was.start_of(last + 1)
  require now.holds[first].content is :cycle(pass)
    and is_placed(pass, was.holds[first].start, was.holds[first..=last])
    and pass.length == to + 1 - was.holds[first].start
  claim repeats_first_pass(was, now, now.holds[first], to)

  cycle = now.holds[first]
  :cycle(pass) = cycle.content else return
  prove every frame in 1..=was.length {
    if not cycle.covers(frame) { now.shown_at(frame) == was.shown_at(frame) }
  } by {
    if was.find_hold(frame) is some(i) {
      prove now.holds[if i < first { i } else { i - (last - first) }] == was.holds[i]
    }
  }

  prove every frame in cycle.start..cycle.end() {
    now.shown_at(frame) == was.shown_at(cycle.start + (frame - cycle.start) % pass.length)
  } by {
    pass_shows_as_placed(pass, was, first, last, (frame - cycle.start) % pass.length + 1)
  }
}
