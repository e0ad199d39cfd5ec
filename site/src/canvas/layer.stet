// Carries a picture that the engine has painted onto the canvas, keeping its transparency.
import browser
import ../picture/pixels { pixels_per_cell }
import ../rules/bed { rows }

pub type Layer { columns: Int, pen: OffscreenCanvasRenderingContext2D }

pub fn Layer.new(columns: Int) -> Layer {
  sheet = OffscreenCanvas(columns * pixels_per_cell, rows * pixels_per_cell)
  Layer { columns, pen: sheet.get_context("2d") else panic("a new canvas has a 2D context") }
}

pub fn Layer.load(self, bytes: [u8]) {
  @pen.put_image_data(ImageData(Uint8ClampedArray(bytes), @columns * pixels_per_cell), 0, 0)
}

pub fn Layer.draw(self, pen: CanvasRenderingContext2D) {
  pen.draw_image(@pen.canvas, 0, 0, @columns, rows)
}
