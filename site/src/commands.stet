// What the keyboard can do, and the help that lists it.
import widgets/dialog
import widgets/shortcuts { Command }
import ./world { World }

const lamp_step = 100

pub type Order = left | right | up | down | pause | hurry | undo | start_over | wander

pub const all: List<Command<Order>> = [
  Command { id: :left, label: "Lamp left", keys: "left" },
  Command { id: :right, label: "Lamp right", keys: "right" },
  Command { id: :up, label: "Lamp up", keys: "up" },
  Command { id: :down, label: "Lamp down", keys: "down" },
  Command { id: :pause, label: "Pause", keys: "p" },
  Command { id: :hurry, label: "Hurry", keys: "h" },
  Command { id: :undo, label: "Undo", keys: "u" },
  Command { id: :start_over, label: "Start over", keys: "r" },
  Command { id: :wander, label: "Let the lamp wander", keys: "w" },
]

pub fn obey(edit world: World, order: Order) {
  match order {
    :left => world.nudge_lamp(-lamp_step, 0)
    :right => world.nudge_lamp(lamp_step, 0)
    :up => world.nudge_lamp(0, lamp_step)
    :down => world.nudge_lamp(0, -lamp_step)
    :pause => world.toggle(:paused)
    :hurry => world.toggle(:hurried)
    :undo => world.undo()
    :start_over => world.start_over()
    :wander => world.is_wandering = not world.is_wandering
  }
}

pub view Help(on.close) {
  <dialog.Dialog aria-label="How to play" on.close={on.close()}>
    <div class="stack">
      <h2>"How to play"</h2>
      <p>"Click or drag in the air to hang the lamp, and the moths build toward it."</p>
      <p>
        "Under each book, a bead marks the center of all the weight above. "
        "It has to stay on its support, and glows as it nears the brink. "
        "Point at a book to see what it carries, and scroll or pinch to look closer."
      </p>
      <p>"Can you do better? Pause, start over, and drag books from the cart yourself."</p>
      <shortcuts.Sheet commands={all}/>
      <button class="primary" on.click={on.close()}>"Close"</button>
    </div>
  </dialog.Dialog>
}
