// Carries a picture that the engine has painted onto the canvas, keeping its transparency.
import browser
import ../picture/pixels { Pixels }
import ../rules/bed { rows }
import ./wipes

// It keeps its last picture, since the browser may wipe its sheet.
pub type Layer { pen: OffscreenCanvasRenderingContext2D, image: ImageData, top: Size }

pub fn Layer.new(picture: Pixels) -> Layer {
  sheet = OffscreenCanvas(picture.width, picture.height)
  sheet.on_contextrestored(_ => wipes.note_wipe())
  layer = Layer {
    pen: sheet.get_context("2d") else panic("a new canvas has a 2D context"),
    image: ImageData(picture.bytes, picture.width),
    top: picture.top,
  }

  layer.fill_sheet()
  layer
}

pub fn Layer.load(edit self, picture: Pixels) {
  @image = ImageData(picture.bytes, picture.width)
  @top = picture.top
  @fill_sheet()
}

pub fn Layer.fill_sheet(self) {
  @pen.clear_rect(0, 0, @image.width, @top)
  @pen.put_image_data(@image, 0, @top)
}

pub fn Layer.draw(self, pen: CanvasRenderingContext2D, columns: F64) {
  pen.draw_image(@pen.canvas, 0, 0, columns, rows)
}
