// The page: it passes input to the world, moves that on, and draws it on each frame.
import browser
import gpu
import graphics
import shading { vec2 }
import storage
import extra/gestures
import widgets/shortcuts
import widgets/toasts
import widgets/tooltips
import ./commands { Order, obey }
import ./game { Game }
import ./lettering { Lettering }
import ./panels { Controls, Figures }
import ./picture
import ./saving

// The page is `looking` for a GPU as it opens, and after losing one. Nothing is drawn then, but the
// controls show and input works. Once a search has failed, it shows only a message.
type GpuStatus = looking | found | missing

type Input =
  | key(KeyEvent)
  | press(PointerEvent)
  | move(PointerEvent)
  | lift(PointerEvent)
  | cancel(PointerEvent)
  | leave
  | wheel(PointerEvent)

var screen: HTMLCanvasElement? = none
var gpu_status = GpuStatus.looking
var keys = shortcuts.Listener()
var pointers = gestures.Pointers()
var game = Game(1)
live cartload = @game.world.builder.books
live other_tabs = storage.watch(saving.prefix, on.outside_change: saving.take_in_bests(edit @game))

task restore { saving.restore(edit @game) }

// A browser may take its GPU away, as after a long sleep, and then have none for a while.
task find_gpu {
  loop {
    if await gpu.start() {
      @gpu_status = :found
      await gpu.lost()
      @gpu_status = :looking
    } else {
      // The page won't hear how a drag or a pinch that's under way ends, so it's called off.
      @gpu_status = :missing
      @pointers = gestures.Pointers()
      @game.world.call_off()
    }

    await sleep(2s)
  }
}

task animate {
  run while @gpu_status == :found and @screen is some(canvas)
  restart on @cartload

  lettering = Lettering(@game.world.collection, @cartload)
  var last_frame = await Window.next_frame()
  loop {
    now = await Window.next_frame()
    graphics.resize_to_display(canvas)
    @game.world.camera.window =
      vec2(F32(max(canvas.client_width, 1)), F32(max(canvas.client_height, 1)))

    // A hidden tab gets no frames, so the gap is limited.
    @game.world.step(F32(min(now - last_frame, 100.0) / 1000.0))
    last_frame = now
    picture.draw(@game.world, lettering, canvas)
  }
}

// Every key and pointer event comes through here.
fn hear(input: Input) {
  // Nobody could see the result.
  if @gpu_status == :missing { return }
  match input {
    :key(event) => press_key(event)
    :press(event) => press(event)
    :move(event) => move(event)
    :lift(event) => {
      @pointers.lift(event)
      @game.world.let_go()
      saving.keep(edit @game)
    }
    :cancel(event) => {
      @pointers.cancel(event)
      @game.world.call_off()
    }
    :leave => @game.world.call_off()
    :wheel(event) => @game.world.camera.follow(gestures.wheel(event, always_zooms: true))
  }
}

fn press_key(event: KeyEvent) {
  if @keys.press(event, commands.all) is some(order) { play(order) }
}

// An order comes from a key or a button.
fn play(order: Order) {
  obey(edit @game.world, order)
  saving.keep(edit @game)
}

// One finger works on the world, and a second makes it a pinch.
fn press(event: PointerEvent) {
  if event.button != 0 { return }
  @pointers.press(event)
  if @pointers.count() == 1 {
    @game.world.press(@game.world.camera.place_at(event.x, event.y))
  } else {
    @game.world.call_off()
  }
}

// There's no motion while the pointer is up, or while its press may still be a click.
fn move(event: PointerEvent) {
  at = @game.world.camera.place_at(event.x, event.y)
  match @pointers.move(event) {
    some(motion) if motion.pointer_count > 1 => @game.world.camera.follow(motion)
    some(_) => @game.world.drag(at)
    none => @game.world.point(at)
  }
}

view Page() {
  <main class="dark" on.keydown={hear(:key(event))}>
    <Room/>
    if @gpu_status == :missing {
      <p role="alert">"This page needs WebGPU."</p>
    } else {
      <Figures game={@game}/>
      <Controls
        game={edit @game}
        on.order={play(value)}
        on.key={hear(:key(value))}
        on.open={saving.open(edit @game, value)}
      />
    }
    <toasts.ToastList/>
    <tooltips.Tooltips/>
  </main>
}

view Room() {
  <canvas
    id="room"
    tabindex="-1"
    role="img"
    aria-label="A tower of books that reaches from the edge of a table toward a lamp"
    class.grabbable={@game.world.mode is not :showing(_) and @game.world.browsed() is not none}
    class.grabbing={@game.world.pointer.is_holding()}
    on.mount={@screen = element}
    on.pointerdown={hear(:press(event))}
    on.pointermove={hear(:move(event))}
    on.pointerup={hear(:lift(event))}
    on.pointercancel={hear(:cancel(event))}
    on.pointerleave={hear(:leave)}
    on.wheel.prevent={hear(:wheel(event))}
  ></canvas>
}
