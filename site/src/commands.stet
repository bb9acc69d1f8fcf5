// What the keyboard can do, and the help that lists it.
import widgets/shortcuts { Command }
import ./leaflet { Leaflet }
import ./mode { Mode }
import ./world { World }

const lamp_step = 100

pub type Order = left | right | up | down | pause | hurry | undo | start_over | wander

pub const all: List<Command<Order>> = [
  Command { id: :left, label: "Lamp left", keys: "left" },
  Command { id: :right, label: "Lamp right", keys: "right" },
  Command { id: :up, label: "Lamp up", keys: "up" },
  Command { id: :down, label: "Lamp down", keys: "down" },
  Command { id: :pause, label: "Pause", keys: "p" },
  Command { id: :hurry, label: "Hurry", keys: "h" },
  Command { id: :undo, label: "Undo", keys: "u" },
  Command { id: :start_over, label: "Start over", keys: "r" },
  Command { id: :wander, label: "Let the lamp wander", keys: "w" },
]

// The commands that apply, for Help to list.
fn offered_in(mode: Mode) -> List<Command<Order>> {
  all.filter(command => mode == :free or command.id is :pause | :hurry | :undo | :start_over)
}

pub fn obey(edit world: World, order: Order) {
  match order {
    :left => world.nudge_lamp(-lamp_step, 0)
    :right => world.nudge_lamp(lamp_step, 0)
    :up => world.nudge_lamp(0, lamp_step)
    :down => world.nudge_lamp(0, -lamp_step)
    :pause => world.toggle(:paused)
    :hurry => world.toggle(:hurried)
    :undo => world.undo()
    :start_over => world.start_over()
    :wander => world.is_wandering = not world.is_wandering
  }
}

pub view Help(mode: Mode, on.close) {
  <Leaflet title="How to play" on.close={on.close()}>
    <p>"In free play, click or drag in the air to hang the lamp, and the moths build toward it."</p>
    <p>
      "Under each book, a bead marks the center of all the weight above. "
      "It has to stay on its support, and glows as it nears the brink. "
      "Point at a book to see what it carries, and scroll or pinch to look closer."
    </p>
    <p>
      "Drag a book from the cart to place it yourself. Hold it low to lay it flat, or higher to "
      "stand it up. Only one book may rest on the table, and the rest go on other books. "
      "Undo takes back your newest book, with any that the moths placed after it."
    </p>
    <p>
      "To take out any one book of yours, drag it back to the cart, and let go below the table's "
      "top. It has to stay if a book is on it, or if the tower would tip without it, now or as "
      "later books are undone. In free play this pauses, as Undo does."
    </p>
    <p>
      "Can you do better? In Puzzles you place every book, and try to reach a fixed lamp with "
      "no more books than par. Show me has the moths build a solution, and Back to mine "
      "restores your tower. This browser keeps your puzzles' towers and bests, but not free play."
    </p>
    <shortcuts.Sheet commands={offered_in(mode)}/>
    <button class="primary" on.click={on.close()}>"Close"</button>
  </Leaflet>
}
