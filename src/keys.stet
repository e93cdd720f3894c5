// What each key does.
import extra/tui { Key, Mods }
import ./app { Command, frames_per_second }

pub table command_for(key: Key, mods: Mods) -> Command? {
  :up or :char('k')     | :plain => :step(-1)
  :down or :char('j')   | :plain => :step(1)
  :page_up              | :plain => :step(-frames_per_second)
  :page_down            | :plain => :step(frames_per_second)
  :home or :char('g')   | :plain => :first_frame
  :end or :char('G')    | :plain => :last_frame
  :char('[')            | :plain => :previous_hold
  :char(']')            | :plain => :next_hold
  :char('n')            | :plain => :new_drawing
  :delete or :char('x') | :plain => :clear
  _                     | _      => none
}

pub const hints = "n new drawing  x clear  q quit"
