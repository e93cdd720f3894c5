// What each key does.
import extra/tui { Key, Mods }
import ./app { Command, frames_per_second }

pub table command_for(key: Key, mods: Mods) -> Command? {
  :up or :char('k')        | :plain => :step(-1)
  :down or :char('j')      | :plain => :step(1)
  :page_up                 | :plain => :step(-frames_per_second)
  :page_down               | :plain => :step(frames_per_second)
  :home or :char('g')      | :plain => :first_frame
  :end or :char('G')       | :plain => :last_frame
  :char('[')               | :plain => :previous_hold
  :char(']')               | :plain => :next_hold
  :left or :char('h')      | :plain => :step_layer(-1)
  :right or :char('l')     | :plain => :step_layer(1)
  :enter                   | :plain => :ask(:drawing)
  :char('r')               | :plain => :ask(:layer_name)
  :char('L')               | :plain => :ask(:shot_length)
  :char('t')               | :plain => :ask(:send)
  :char('T')               | :plain => :ask(:send_all)
  :char('n')               | :plain => :new_drawing
  :delete or :char('x')    | :plain => :clear
  :char('p')               | :plain => :toggle_pin
  :char('K')               | :plain => :shift(-1)
  :char('J')               | :plain => :shift(1)
  :up                      | :shift => :shift(-1)
  :down                    | :shift => :shift(1)
  :char('-')               | :plain => :resize(-1)
  :char('+') or :char('=') | :plain => :resize(1)
  :char('f')               | :plain => :fill
  :char('i')               | :plain => :ripple(1)
  :char('d')               | :plain => :ripple(-1)
  :char('c')               | :plain => :nest
  :char('C')               | :plain => :unnest
  :char('a')               | :plain => :add_layer
  :char('D')               | :plain => :remove_layer
  :char('<')               | :plain => :restack(-1)
  :char('>')               | :plain => :restack(1)
  :left                    | :shift => :restack(-1)
  :right                   | :shift => :restack(1)
  :char('u')               | :plain => :undo
  :char('U')               | :plain => :redo
  :char('v')               | :plain => :mark
  :escape                  | :plain => :cancel
  _                        | _      => none
}

pub const hints = "? keys  n new  J/K shift  +/- hold  p pin  v mark  c cycle  </> layer  q quit"

pub const help = [
  ("arrows, hjkl", "move the cursor"),
  ("[ ]", "go to the previous or the next hold"),
  ("PgUp PgDn g G", "go a second back or on, or to the first or last frame"),
  ("n", "put up a new drawing from this frame"),
  ("Enter", "put up a drawing by name, to reuse one"),
  ("x", "blank the rest of this hold"),
  ("K J", "shift this hold, or the marked ones, earlier or later"),
  ("t T", "send it to a frame, respacing this layer or all layers"),
  ("- +", "hold it for a frame less or more"),
  ("f", "hold it through the blank that follows"),
  ("p", "pin this pose to its frame (◆), or unpin it"),
  ("v", "mark from this frame, and Esc to stop"),
  ("c C", "repeat the marked frames as a cycle (↻), or unnest one"),
  ("< >", "bring this layer forward, or send it back"),
  ("a r D", "add a layer, rename this one, or delete it"),
  ("i d", "add a frame here on all layers, or take this one out"),
  ("L", "change the length of the shot"),
  ("u U", "undo, redo"),
  ("P q", "print the sheet and quit, or just quit"),
]
