// The figures and controls that lie over the picture.
import icons { Icon }
import ./balance { overhang }
import ./collection { Collection }
import ./commands { Help }
import ./words
import ./world { World }

pub view Figures(world: World) {
  <header>
    <h1>"Books Over the Edge"</h1>
    <p>"Point into empty air to hang the lamp."</p>
    <dl>
      <div><dt>"Overhang"</dt><dd>{words.millimeters(overhang(world.builder.tower))}</dd></div>
      <div><dt>"Record"</dt><dd>{words.millimeters(world.record)}</dd></div>
      <div>
        <dt>"Books"</dt><dd>"{world.builder.tower.placed.size} of {world.builder.books.size}"</dd>
      </div>
      <div><dt>"Tightest"</dt><dd>{words.tightest(world.builder.tower)}</dd></div>
    </dl>
  </header>
}

pub view Controls(edit world: World) {
  var shows_help = false

  <footer>
    // A screen reader hears how a tower ends, and not every book on the way.
    <p role="status" aria-busy={not @world.builder.is_finished()}>{words.caption(@world)}</p>
    <div class="row">
      <select aria-label="Cart" value={@world.collection} on.change={@world.hand_over(value)}>
        for collection in Collection.all {
          <option value={collection.name}>{collection.label}</option>
        }
      </select>
      <Tool
        label="Let the lamp wander"
        icon={icons.shuffle}
        aria-pressed={@world.is_wandering}
        on.click={@world.is_wandering = not @world.is_wandering}
      />
      <Tool
        label="Pause"
        icon={icons.pause}
        aria-pressed={@world.pace == :paused}
        on.click={@world.toggle(:paused)}
      />
      <Tool
        label="Hurry"
        icon={icons.fast_forward}
        aria-pressed={@world.pace == :hurried}
        on.click={@world.toggle(:hurried)}
      />
      <Tool label="Start over" icon={icons.rotate_ccw} on.click={@world.start_over()}/>
      <Tool label="Help" icon={icons.info} on.click={@shows_help = true}/>
    </div>
  </footer>
  if @shows_help { <Help on.close={@shows_help = false}/> }
}

view Tool(label: Str, icon: icons.Drawing, ...button) {
  <button class="ghost icon" aria-label={label} data-tip={label} ...><Icon name={icon}/></button>
}
