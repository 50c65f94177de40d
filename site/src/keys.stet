// The keyboard's shortcuts. The help dialog lists these same commands.
import shading { Vec2, vec2 }
import widgets/shortcuts { Command }
import ./pointer
import ./session

pub type Action =
  | throw
  | pause
  | hurry
  | follow
  | experiment
  | record
  | zoom_in
  | zoom_out
  | look(Vec2)
  | help

pub const commands: List<Command<Action>> = [
  Command { id: :throw, label: "Throw a handful into the middle of the view", keys: "t" },
  Command { id: :pause, label: "Pause or play", keys: "p" },
  Command { id: :hurry, label: "Fast forward, or slow down again", keys: "f" },
  Command { id: :follow, label: "Follow a duck", keys: "d" },
  Command { id: :experiment, label: "Run an experiment", keys: "e" },
  Command { id: :record, label: "Show or hide the record", keys: "r" },
  Command { id: :zoom_in, label: "Zoom in", keys: "i" },
  Command { id: :zoom_out, label: "Zoom out", keys: "o" },
  Command { id: :look(vec2(-1, 0)), label: "Look left", keys: "left" },
  Command { id: :look(vec2(1, 0)), label: "Look right", keys: "right" },
  Command { id: :look(vec2(0, -1)), label: "Look up", keys: "up" },
  Command { id: :look(vec2(0, 1)), label: "Look down", keys: "down" },
  Command { id: :help, label: "Show this help", keys: "?" },
]

var listener = shortcuts.Listener()

pub fn press(event: KeyEvent) {
  chosen = @listener.press(event, commands) else return
  if event.repeat and chosen is not :throw | :look(_) { return }
  match chosen {
    :throw => {
      // The viewer has only one hand, and a held pointer is already throwing with it.
      if pointer.aim is not none { return }
      session.throw_once_at(session.framing.center)
    }
    :pause => session.set_pace(if session.pace == :paused { :normal } else { :paused })
    :hurry => session.set_pace(if session.pace == :fast { :normal } else { :fast })
    :follow => session.follow_any_duck()
    :experiment => session.show_experiment(true)
    :record => session.show_record(not session.is_record_open)
    :zoom_in => session.zoom_by(2)
    :zoom_out => session.zoom_by(0.5)
    :look(way) => session.look_toward(way)
    :help => session.show_help(true)
  }
}
