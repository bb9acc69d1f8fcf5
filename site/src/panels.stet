// The figures and controls that lie over the picture.
import icons { Icon }
import widgets/shortcuts
import ./balance { overhang }
import ./collection { Collection }
import ./commands { Help, Order }
import ./game { Game }
import ./puzzle { Puzzle, idea }
import ./puzzle_list { PuzzleList }
import ./words
import ./world { World }

pub view Figures(game: Game) {
  <header>
    builder = game.world.builder
    puzzle = game.world.mode.puzzle()
    <h1>{puzzle?.title else "Books Over the Edge"}</h1>
    <p>{puzzle.map(open => idea(open)) else "Point into empty air to hang the lamp."}</p>
    <dl>
      if puzzle is none {
        <div><dt>"Overhang"</dt><dd>{words.millimeters(overhang(builder.tower))}</dd></div>
        <div><dt>"Record"</dt><dd>{words.millimeters(game.world.record)}</dd></div>
      }
      <div><dt>"Books"</dt><dd>"{builder.tower.placed.size} of {builder.books.size}"</dd></div>
      <div><dt>"Tightest"</dt><dd>{words.tightest(builder.tower)}</dd></div>
      if puzzle is some(open) {
        <div><dt>"Par"</dt><dd>"{open.par()}"</dd></div>
        <div><dt>"Best"</dt><dd>{words.best(game.best(open))}</dd></div>
      }
    </dl>
  </header>
}

// It sends on any key that the Cart menu got, but that was meant for the room.
pub view Controls(edit game: Game, on.order: Order, on.key: KeyEvent, on.open: Puzzle?) {
  var shows_help = false
  var shows_puzzles = false
  live mode = @game.world.mode

  // A screen reader hears how the moths' tower ends, and not every book on the way.
  live is_busy = @mode is not :solving(_) and not @game.world.builder.is_finished()

  fn open(choice: Puzzle?) {
    on.open(choice)
    @shows_puzzles = false
  }

  <footer>
    <p role="status" aria-busy={@is_busy}>{words.caption(@game.world)}</p>
    <div class="controls">
      <div class="row">
        if @game.next_puzzle() is some(next) {
          <button class="primary" on.click={open(next)}>"Next: {next.title}"</button>
        }
        if @mode != :free {
          // It's one button, so that it keeps the focus.
          is_showing = @mode is :showing(_)
          <button on.click={if is_showing { @game.back_to_mine() } else { @game.show_solution() }}>
            if is_showing { "Back to mine" } else { "Show me" }
          </button>
        }
        if @mode == :free {
          <CartMenu world={edit @game.world} on.key={on.key(value)}/>
        }
      </div>
      <div class="row">
        <button on.click={@shows_puzzles = true}>"Puzzles"</button>
        if @mode == :free {
          <Tool
            label="Let the lamp wander"
            icon={icons.shuffle}
            aria-pressed={@game.world.is_wandering}
            on.click={on.order(:wander)}
          />
        }
        <Tool
          label="Pause"
          icon={icons.pause}
          aria-pressed={@game.world.pace == :paused}
          on.click={on.order(:pause)}
        />
        <Tool
          label="Hurry"
          icon={icons.fast_forward}
          aria-pressed={@game.world.pace == :hurried}
          on.click={on.order(:hurry)}
        />
        <Tool
          label="Undo"
          icon={icons.undo_2}
          aria-disabled={not @game.world.can_undo()}
          on.click={on.order(:undo)}
        />
        <Tool
          label="Start over"
          icon={icons.rotate_ccw}
          aria-disabled={@mode is :showing(_)}
          on.click={on.order(:start_over)}
        />
        <Tool label="Help" icon={icons.info} on.click={@shows_help = true}/>
      </div>
    </div>
  </footer>
  if @shows_help { <Help mode={@mode} on.close={@shows_help = false}/> }
  if @shows_puzzles {
    <PuzzleList game={@game} on.open={open(value)} on.close={@shows_puzzles = false}/>
  }
}

type Device = pointer | keyboard

// A menu takes every key while it has the focus. That suits only someone who works it with the
// keys, so for anyone else it passes the focus to the room.
view CartMenu(edit world: World, on.key: KeyEvent) {
  var worked_with: Device? = none

  fn choose(collection: Collection) {
    @world.hand_over(collection)
    if @worked_with != :keyboard { Window.focus("room") }
  }

  // If a pointer picks the same cart or closes the list, the menu says nothing. So the focus is
  // still here at the next key, which was meant for the room.
  fn press(event: KeyEvent) {
    if @worked_with != :pointer {
      @worked_with = :keyboard
    } else if event.key != "Tab" and not shortcuts.Listener().is_free_in_field(event) {
      event.prevent_default()
      Window.focus("room")

      // The page hears the event itself too, but ignores it as one that's typed in a field.
      on.key(KeyEvent { ..event, in_text_field: false })
    }
  }

  <select
    aria-label="Cart"
    value={@world.collection}
    on.change={choose(value)}
    on.pointerdown={@worked_with = :pointer}
    on.keydown={press(event)}
    on.blur={@worked_with = none}
  >
    for collection in Collection.all {
      <option value={collection.name}>{collection.label}</option>
    }
  </select>
}

view Tool(label: Str, icon: icons.Drawing, ...button) {
  <button class="ghost icon" aria-label={label} data-tip={label} ...><Icon name={icon}/></button>
}
