// Why the rules about holds also settle what each frame shows.
part of lane

// A hold's first frame shows its pose.
proof fn opens_on_its_pose(lane: Lane, index: Int) {
  require 0 <= index < lane.holds.size
  claim lane.drawing_at(lane.holds[index].start) == some(lane.holds[index].content.pose())

  if lane.holds[index].content is :cycle(pass) { opens_on_its_pose(pass, 0) }
}

spec fn first_frame_of(lane: Lane, name: Text) -> Int {
  claim if lane.has_drawing(name) {
    1 <= result <= lane.length and lane.drawing_at(result) == some(name)
  }

  index = lane.holds.find_where(hold => match hold.content {
    :drawing(held) => held == name
    :cycle(pass) => pass.has_drawing(name)
  }) else return 0

  hold = lane.holds[index]
  match hold.content {
    :drawing(_) => hold.start
    :cycle(pass) => hold.start + first_frame_of(pass, name) - 1
  }
}

// A pass shows what its holds do when they're placed in a lane.
proof fn pass_shows_as_placed(pass: Lane, lane: Lane, first: Size, last: Size, frame: Int) {
  require first <= last < lane.holds.size and 1 <= frame <= pass.length
  require is_placed(pass, lane.holds[first].start, lane.holds[first..=last])
  require lane.holds[first].start + pass.length <= lane.start_of(last + 1)
  claim pass.shown_at(frame) == lane.shown_at(lane.holds[first].start + frame - 1)
}

// Putting a cycle in place of its holds changes only the frames of its repeats.
proof fn nesting_repeats_the_pass(was: Lane, now: Lane, first: Size, last: Size, to: Int) {
  require first <= last < was.holds.size and first < now.holds.size and now.length == was.length
  require now.holds == was.holds[..first] + [now.holds[first]] + was.holds[last + 1..]
  require now.holds[first].start == was.holds[first].start
  require now.holds[first].end() == was.start_of(last + 1)
  require now.holds[first].content is :cycle(pass)
    and is_placed(pass, was.holds[first].start, was.holds[first..=last])
    and pass.length == to + 1 - was.holds[first].start
  claim repeats_first_pass(was, now, now.holds[first], to)

  cycle = now.holds[first]
  :cycle(pass) = cycle.content else return
  prove every frame in 1..=was.length {
    if not cycle.covers(frame) { now.shown_at(frame) == was.shown_at(frame) }
  } by {
    if was.find_hold(frame) is some(i) {
      prove now.holds[if i < first { i } else { i - (last - first) }] == was.holds[i]
    }
  }

  prove every frame in cycle.start..cycle.end() {
    now.shown_at(frame) == was.shown_at(cycle.start + (frame - cycle.start) % pass.length)
  } by {
    pass_shows_as_placed(pass, was, first, last, (frame - cycle.start) % pass.length + 1)
  }
}
