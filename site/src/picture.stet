// Draws the world, from back to front.
import browser
import gpu { Buffer }
import graphics { Frame, RenderPass }
import shading
import ./balance { carried_by }
import ./beads { Bead }
import ./cat
import ./collection { place_in_row }
import ./furniture
import ./lamp { Lamp }
import ./lettering { Lettering }
import ./light { Light }
import ./moths { Moth }
import ./outline { Outline }
import ./plumb { Plumb }
import ./room
import ./scene { Scene }
import ./spine { Spine }
import ./world { World }

pub fn draw(world: World, lettering: Lettering, canvas: HTMLCanvasElement) {
  var frame = Frame.new(canvas)
  view = world.camera.view()
  scene = Scene { view, pixel: view.size.x / F32(frame.width), time: F32(world.animation.time) }
  spines = Buffer.of(spines_of(world))
  light = Light(edit frame, world.animation.lamp, spines)
  cart_length = furniture.cart_length(world.builder.books)

  frame.render_to_screen(shading.black, (edit pass) => {
    pass.camera = view
    draw_room(edit pass, cart_length, light, scene)
    draw_lamp(edit pass, world.animation.lamp, scene)
    draw_books(edit pass, spines, lettering, light, scene)
    draw_outlines(edit pass, outlines_of(world), scene)
    draw_beads(edit pass, world.animation.beads, scene)
    if world.inspected() is some(level) {
      draw_plumb(edit pass, Plumb.at(world.builder.tower, level), scene)
    }

    draw_moths(edit pass, world.animation.moths, scene)
  })
}

// Books that are in the air come last, so that they pass in front of the others. While a book is
// inspected, those that it doesn't carry are dimmed.
fn spines_of(world: World) -> List<Spine> {
  load = world.inspected().map(level => carried_by(world.builder.tower, level))
  books = world.builder.books
  pulled = if world.pointer.grip is :held(book, :tower) { some(book) } else { none }
  books
    .sorted_by(book => book == pulled or not world.animation.flights[book.id].has_landed())
    .map(book => Spine {
      ..Spine.of(book, world.animation.spot_of(book)),
      title_row: F32(place_in_row(books, book.id)),
      brightness: if load is some(lit) and not lit.any(placed => placed.book == book) {
        0.22
      } else {
        1
      },
    })
}

fn outlines_of(world: World) -> List<Outline> {
  if world.offer() is some(next) {
    return outline.of_offer(next, world.veto(next), world.builder.tower)
  }

  if world.held_level() is some(level) {
    return [outline.of_home(world.builder.tower.placed[level])]
  }

  if world.pointer.is_holding() { return [] }
  if world.builder.phase is :stopped(limit) { return outline.of_limit(limit, world.builder.tower) }
  outline.of_plan(world.builder)
}

fn draw_room(edit pass: RenderPass, cart_length: F32, light: Light, scene: Scene) {
  pass.fill(pixel => {
    at = pixel.position_2d()
    var color = room.color_at(at, scene)
    color = cat.paint(color, at, scene)
    color = furniture.paint_table(color, at, scene)
    color = furniture.paint_cart(color, at, cart_length, scene)
    light.on_room(color, at, scene) * (1.15 - (pixel.uv - 0.5).length_squared() * 1.1)
  })
}

fn draw_lamp(edit pass: RenderPass, lamp: Lamp, scene: Scene) {
  pass.draw_quads(
    Buffer.of([lamp]),
    :alpha,
    globe => globe.quad(scene),
    (pixel, globe) => globe.color_at(pixel.position_2d(), scene),
  )
}

fn draw_books(
  edit pass: RenderPass,
  spines: Buffer<Spine>,
  lettering: Lettering,
  light: Light,
  scene: Scene,
) {
  pass.draw_quads(
    spines,
    :alpha,
    spine => spine.quad(scene.pixel),
    (pixel, spine) => {
      color = spine.color_at(pixel.position_2d(), lettering, scene)
      light.on_book(color.rgb(), pixel.position_2d()).with_alpha(color.a)
    },
  )
}

fn draw_outlines(edit pass: RenderPass, outlines: [Outline], scene: Scene) {
  pass.draw_quads(
    Buffer.of(outlines),
    :add,
    line => line.quad(scene),
    (pixel, line) => line.color_at(pixel.position_2d(), scene),
  )
}

fn draw_beads(edit pass: RenderPass, all: [Bead], scene: Scene) {
  pass.draw_quads(
    Buffer.of(all),
    :premultiplied,
    bead => bead.quad(),
    (pixel, bead) => bead.color_at(pixel.position_2d(), scene),
  )
}

fn draw_plumb(edit pass: RenderPass, plumb: Plumb, scene: Scene) {
  pass.draw_quads(
    Buffer.of([plumb]),
    :alpha,
    line => line.quad(),
    (pixel, line) => line.color_at(pixel.position_2d(), scene),
  )
}

fn draw_moths(edit pass: RenderPass, swarm: [Moth], scene: Scene) {
  pass.draw_quads(
    Buffer.of(swarm),
    :alpha,
    moth => moth.quad(),
    (pixel, moth) => moth.color_at(pixel.position_2d(), scene),
  )
}
