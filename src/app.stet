// The state of the editor, and what each command does to it. It knows nothing about the screen.
import ./lane { Frames, Lane }

pub const frames_per_second = 24

pub type Command =
  | step(frames: Int)
  | first_frame
  | last_frame
  | previous_hold
  | next_hold
  | new_drawing
  | clear

pub type App { pub readonly lane: Lane, pub readonly frame: Frames = 1 }

pub fn App.new(take lane: Lane) -> App { App { lane } }

pub fn App.run(edit self, command: Command) {
  match command {
    :step(frames) => @go_to(@frame + frames)
    :first_frame => @go_to(1)
    :last_frame => @go_to(@lane.length)
    :previous_hold => @go_to(@lane.span_at(max(@frame - 1, 1)).start)
    :next_hold => @go_to(@lane.span_at(@frame).end)
    :new_drawing => @lane.expose(@frame, @unused_name())
    :clear => @lane.clear(@frame)
  }
}

// The cursor stops at the ends of the shot.
fn App.go_to(edit self, frame: Int) { @frame = frame.clamp(1, @lane.length) }

fn App.unused_name(self) -> Text {
  var number = 1
  while @lane.holds.any(hold => hold.drawing == "A{number}") { number += 1 }
  "A{number}"
}
