// The figures and controls that lie over the picture.
import icons { Icon }
import widgets/shortcuts
import ./balance { overhang }
import ./collection { Collection }
import ./commands { Help, obey }
import ./words
import ./world { World }

pub view Figures(world: World) {
  <header>
    <h1>"Books Over the Edge"</h1>
    <p>"Point into empty air to hang the lamp."</p>
    <dl>
      <div><dt>"Overhang"</dt><dd>{words.millimeters(overhang(world.builder.tower))}</dd></div>
      <div><dt>"Record"</dt><dd>{words.millimeters(world.record)}</dd></div>
      <div>
        <dt>"Books"</dt><dd>"{world.builder.tower.placed.size} of {world.builder.books.size}"</dd>
      </div>
      <div><dt>"Tightest"</dt><dd>{words.tightest(world.builder.tower)}</dd></div>
    </dl>
  </header>
}

pub view Controls(edit world: World) {
  var shows_help = false

  <footer>
    // A screen reader hears how a tower ends, and not every book on the way.
    <p role="status" aria-busy={not @world.builder.is_finished()}>{words.caption(@world)}</p>
    <div class="row">
      <CartMenu world={edit @world}/>
      <Tool
        label="Let the lamp wander"
        icon={icons.shuffle}
        aria-pressed={@world.is_wandering}
        on.click={@world.is_wandering = not @world.is_wandering}
      />
      <Tool
        label="Pause"
        icon={icons.pause}
        aria-pressed={@world.pace == :paused}
        on.click={@world.toggle(:paused)}
      />
      <Tool
        label="Hurry"
        icon={icons.fast_forward}
        aria-pressed={@world.pace == :hurried}
        on.click={@world.toggle(:hurried)}
      />
      <Tool
        label="Undo"
        icon={icons.undo_2}
        aria-disabled={not @world.can_undo()}
        on.click={@world.undo()}
      />
      <Tool label="Start over" icon={icons.rotate_ccw} on.click={@world.start_over()}/>
      <Tool label="Help" icon={icons.info} on.click={@shows_help = true}/>
    </div>
  </footer>
  if @shows_help { <Help on.close={@shows_help = false}/> }
}

type Device = pointer | keyboard

// A menu takes every key while it has the focus. That suits only someone who works it with the
// keys, so for anyone else it passes the focus to the room.
view CartMenu(edit world: World) {
  var worked_with: Device? = none
  var keys = shortcuts.Listener()

  fn choose(collection: Collection) {
    @world.hand_over(collection)
    if @worked_with != :keyboard { Window.focus("room") }
  }

  // If a pointer picks the same cart or closes the list, the menu says nothing. So the focus is
  // still here at the next key, which was meant for the room.
  fn press(event: KeyEvent) {
    if @worked_with != :pointer {
      @worked_with = :keyboard
    } else if event.key != "Tab" and not @keys.is_free_in_field(event) {
      event.prevent_default()
      Window.focus("room")
      in_room = KeyEvent { ..event, in_text_field: false }
      if @keys.press(in_room, commands.all) is some(order) { obey(edit @world, order) }
    }
  }

  <select
    aria-label="Cart"
    value={@world.collection}
    on.change={choose(value)}
    on.pointerdown={@worked_with = :pointer}
    on.keydown={press(event)}
    on.blur={@worked_with = none}
  >
    for collection in Collection.all {
      <option value={collection.name}>{collection.label}</option>
    }
  </select>
}

view Tool(label: Str, icon: icons.Drawing, ...button) {
  <button class="ghost icon" aria-label={label} data-tip={label} ...><Icon name={icon}/></button>
}
