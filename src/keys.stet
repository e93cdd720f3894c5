// What each key does.
import extra/tui { Key, Mods }
import ./app { Command, frames_per_second }

pub table command_for(key: Key, mods: Mods) -> Command? {
  :up or :char('k')        | :plain => :step(-1)
  :down or :char('j')      | :plain => :step(1)
  :page_up                 | :plain => :step(-frames_per_second)
  :page_down               | :plain => :step(frames_per_second)
  :home or :char('g')      | :plain => :first_frame
  :end or :char('G')       | :plain => :last_frame
  :char('[')               | :plain => :previous_hold
  :char(']')               | :plain => :next_hold
  :left or :char('h')      | :plain => :step_layer(-1)
  :right or :char('l')     | :plain => :step_layer(1)
  :enter                   | :plain => :ask(:drawing)
  :char('r')               | :plain => :ask(:layer_name)
  :char('L')               | :plain => :ask(:shot_length)
  :char('n')               | :plain => :new_drawing
  :delete or :char('x')    | :plain => :clear
  :char('p')               | :plain => :toggle_pin
  :char('K')               | :plain => :shift(-1)
  :char('J')               | :plain => :shift(1)
  :up                      | :shift => :shift(-1)
  :down                    | :shift => :shift(1)
  :char('-')               | :plain => :resize(-1)
  :char('+') or :char('=') | :plain => :resize(1)
  :char('f')               | :plain => :fill
  :char('c')               | :plain => :nest
  :char('C')               | :plain => :unnest
  :char('a')               | :plain => :add_layer
  :char('D')               | :plain => :remove_layer
  :char('<')               | :plain => :restack(-1)
  :char('>')               | :plain => :restack(1)
  :left                    | :shift => :restack(-1)
  :right                   | :shift => :restack(1)
  :char('u')               | :plain => :undo
  :char('U')               | :plain => :redo
  :char('v')               | :plain => :mark
  :escape                  | :plain => :cancel
  _                        | _      => none
}

pub const hints = "n new  J/K shift  +/- hold  p pin  v mark  c cycle  </> restack  q quit"
