// The page: it moves the world on, and draws it on each frame.
import browser
import gpu
import graphics
import shading { vec2 }
import storage
import extra/gestures
import widgets/shortcuts
import widgets/toasts
import widgets/tooltips
import ./commands { Order, obey }
import ./game { Game }
import ./lettering { Lettering }
import ./panels { Controls, Figures }
import ./picture
import ./saving

var screen: HTMLCanvasElement? = none
var has_gpu: Bool? = none
var pointers = gestures.Pointers()
var game = Game(1)
live cartload = @game.world.builder.books
live other_tabs = storage.watch(saving.prefix, on.outside_change: saving.take_in_bests(edit @game))

// With no GPU, the page shows only a message. It takes no input, since nobody could see the result.
live needs_gpu = @has_gpu == false

task restore { saving.restore(edit @game) }

// A browser may take its GPU away, as after a long sleep, and then have none for a while.
task find_gpu {
  loop {
    @has_gpu = await gpu.start()
    if @needs_gpu {
      // This calls off any drag or pinch that's under way.
      @pointers = gestures.Pointers()
      @game.world.call_off()
    } else {
      await gpu.lost()
      @has_gpu = none
    }

    await sleep(2s)
  }
}

task animate {
  run while @has_gpu == true and @screen is some(canvas)
  restart on @cartload

  lettering = Lettering(@game.world.collection, @cartload)
  var last_frame = await Window.next_frame()
  loop {
    now = await Window.next_frame()
    graphics.resize_to_display(canvas)
    @game.world.camera.window =
      vec2(F32(max(canvas.client_width, 1)), F32(max(canvas.client_height, 1)))

    // A hidden tab gets no frames, so the gap is limited.
    @game.world.step(F32(min(now - last_frame, 100.0) / 1000.0))
    last_frame = now
    picture.draw(@game.world, lettering, canvas)
  }
}

fn play(order: Order) {
  obey(edit @game.world, order)
  saving.keep(edit @game)
}

view Page() {
  var keys = shortcuts.Listener()

  fn press(event: KeyEvent) {
    if @needs_gpu { return }
    if @keys.press(event, commands.all) is some(order) { play(order) }
  }

  <main class="dark" on.keydown={press(event)}>
    <Room/>
    if @needs_gpu {
      <p role="alert">"This page needs WebGPU."</p>
    } else {
      <Figures game={@game}/>
      <Controls game={edit @game} on.order={play(value)} on.open={saving.open(edit @game, value)}/>
    }
    <toasts.ToastList/>
    <tooltips.Tooltips/>
  </main>
}

view Room() {
  // One finger works on the world, and a second makes it a pinch.
  fn press(event: PointerEvent) {
    if @needs_gpu or event.button != 0 { return }
    @pointers.press(event)
    if @pointers.count() == 1 {
      @game.world.press(@game.world.camera.place_at(event.x, event.y))
    } else {
      @game.world.call_off()
    }
  }

  // There's no motion while the pointer is up, or while its press may still be a click.
  fn move(event: PointerEvent) {
    if @needs_gpu { return }
    at = @game.world.camera.place_at(event.x, event.y)
    match @pointers.move(event) {
      some(motion) if motion.pointer_count > 1 => @game.world.camera.follow(motion)
      some(_) => @game.world.drag(at)
      none => @game.world.point(at)
    }
  }

  fn turn_wheel(event: PointerEvent) {
    if @needs_gpu { return }
    @game.world.camera.follow(gestures.wheel(event, always_zooms: true))
  }

  <canvas
    id="room"
    tabindex="-1"
    role="img"
    aria-label="A tower of books that reaches from the edge of a table toward a lamp"
    class.grabbable={@game.world.mode is not :showing(_) and @game.world.browsed() is not none}
    class.grabbing={@game.world.pointer.is_holding()}
    on.mount={@screen = element}
    on.pointerdown={press(event)}
    on.pointermove={move(event)}
    on.pointerup={
      @pointers.lift(event)
      @game.world.let_go()
      saving.keep(edit @game)
    }
    on.pointercancel={
      @pointers.cancel(event)
      @game.world.call_off()
    }
    on.pointerleave={@game.world.call_off()}
    on.wheel.prevent={turn_wheel(event)}
  ></canvas>
}
