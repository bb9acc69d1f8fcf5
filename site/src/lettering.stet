// Letters the titles onto one texture, which has the middle of each spine, one under another.
import browser
import graphics { Sampler, Texture }
import shading { Vec2, vec2 }
import ./book { Book }
import ./collection { Collection, place_in_row }
import ./titles { title }

const sheet_width = 320
const pixels_per_mm = 3

pub type Lettering { sheet: Texture }

pub fn Lettering.new(collection: Collection, books: [Book]) -> Lettering {
  height = books.sum(book => Int(book.thickness))
  canvas = OffscreenCanvas(sheet_width * pixels_per_mm, height * pixels_per_mm)
  pen = canvas.get_context("2d") else panic("a new canvas has a pen")
  pen.scale(pixels_per_mm, pixels_per_mm)
  pen.text_align = :center
  pen.text_baseline = :middle
  for book in books {
    write(pen, title(collection, book.id), book, F64(place_in_row(books, book.id)))
  }

  sheet = graphics.create_texture_from_image(canvas.transfer_to_image_bitmap(), Sampler {
    repeats: false,
  })

  Lettering { sheet: sheet else panic("any GPU allows a sheet of this size") }
}

// A thick book's title takes two lines.
fn write(pen: OffscreenCanvasRenderingContext2D, text: Str, book: Book, middle: F64) {
  (start, last_word) = text.cut_last(' ')
  lines: List<Str> = if book.thickness >= 64 and last_word is some(word) {
    [start, word]
  } else {
    [text]
  }

  size = min(F64(book.thickness) * 0.72, F64(book.length) * 0.1).clamp(0.0, 28.0)
  pen.font = "bold {size}px Georgia, serif"
  for row, line in lines {
    y = middle + (F64(row) - F64(lines.size - 1) / 2.0) * size * 1.1
    pen.fill_text(line, sheet_width / 2, y, F64(book.length) * 0.6)
  }
}

// How much ink is at a place that's measured from the middle of a spine, if a pixel is this wide.
pub fn Lettering.ink(self, row: F32, at: Vec2, pixel: F32) -> F32 {
  size = vec2(F32(@sheet.width), F32(@sheet.height)) / pixels_per_mm
  blur = max(shading.log2(pixel * pixels_per_mm) - 0.7, 0)
  @sheet.sample(vec2(size.x / 2 + at.x, row - at.y) / size, blur).a
}
