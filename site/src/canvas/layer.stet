// Carries a picture that the engine has painted onto the canvas, keeping its transparency.
import browser
import ../picture/pixels { Pixels }
import ../rules/bed { rows }

pub type Layer { pen: OffscreenCanvasRenderingContext2D }

pub fn Layer.new(picture: Pixels) -> Layer {
  sheet = OffscreenCanvas(picture.width, picture.height)
  layer = Layer { pen: sheet.get_context("2d") else panic("a new canvas has a 2D context") }
  layer.load(picture)
  layer
}

pub fn Layer.load(self, picture: Pixels) {
  @pen.clear_rect(0, 0, picture.width, picture.top)
  @pen.put_image_data(ImageData(picture.bytes, picture.width), 0, picture.top)
}

pub fn Layer.draw(self, pen: CanvasRenderingContext2D, columns: F64) {
  pen.draw_image(@pen.canvas, 0, 0, columns, rows)
}
