// The keyboard shortcuts, which let one hand run the motor while the other draws.
import widgets/shortcuts { Command, Listener }
import ./autopilot
import ./cards
import ./hand
import ./physics/color { Color }
import ./speed
import ./studio

pub type Order =
  | slower
  | faster
  | stop_or_start
  | turn_other_way
  | whirl
  | paint_sketch
  | next_color
  | undo
  | redo

const speed_step = 10

const pouring_commands: List<Command<Order>> = [
  Command { id: :slower, label: "Slower", keys: "a" },
  Command { id: :faster, label: "Faster", keys: "d" },
  Command { id: :whirl, label: "Whirl", keys: "w" },
  Command { id: :stop_or_start, label: "Stop or start", keys: "s" },
  Command { id: :turn_other_way, label: "Reverse", keys: "r" },
]

const sketching_commands: List<Command<Order>> = [
  Command { id: :paint_sketch, label: "Drip and spin", keys: "w" },
]

const common_commands: List<Command<Order>> = [
  Command { id: :next_color, label: "Next color", keys: "c" },
  Command { id: :undo, label: "Undo", keys: "mod+z" },
  Command { id: :redo, label: "Redo", keys: "mod+shift+z" },
]

pub live commands =
  (if studio.mode == :pour { pouring_commands } else { sketching_commands }) + common_commands

var listener = Listener()

pub fn press(event: KeyEvent) {
  order = @listener.press(event, @commands) else return
  match order {
    :slower => speed.change_by(-speed_step)
    :faster => speed.change_by(speed_step)
    :undo => cards.undo()
    :redo => cards.redo()

    // The rest would flicker if a key that's held down repeated them.
    _ if event.repeat => return
    :stop_or_start => speed.stop_or_start()
    :turn_other_way => speed.turn_other_way()
    :whirl => speed.whirl()
    :paint_sketch => if autopilot.can_paint_sketch { autopilot.paint_sketch() }
    :next_color => hand.choose_color(Color.all[(Int(hand.color) + 1) % Color.all.size])
  }
}
