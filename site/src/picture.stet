// Draws the world, from back to front.
import browser
import gpu { Buffer }
import graphics { Frame }
import shading
import ./furniture
import ./room
import ./scene { Scene }
import ./spine { Spine }
import ./world { World }

pub fn draw(world: World, canvas: HTMLCanvasElement) {
  frame = Frame.new(canvas)
  view = world.camera.view()
  scene = Scene { view, pixel: view.size.x / F32(frame.width), time: F32(world.time) }
  books = world.builder.books
  spines = Buffer.of(books.map(book => Spine.of(book, world.flights[book.id].spot())))
  cart_length = F32(books.sum(book => Int(book.thickness)))

  frame.render_to_screen(shading.black, (edit pass) => {
    pass.camera = view
    pass.fill(pixel => {
      at = pixel.position_2d()
      with_table = furniture.paint_table(room.color_at(at, scene), at, scene)
      furniture.paint_cart(with_table, at, cart_length, scene)
    })

    pass.draw_quads(
      Buffer.of([world.lamp]),
      :alpha,
      lamp => lamp.quad(scene),
      (pixel, lamp) => lamp.color_at(pixel.position_2d(), scene),
    )
    pass.draw_quads(
      spines,
      :alpha,
      spine => spine.quad(scene),
      (pixel, spine) => spine.color_at(pixel.position_2d(), scene),
    )
  })
}
