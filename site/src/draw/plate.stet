// A plate is a developed afterimage in a form that a canvas can draw.
import browser
import ../rules/parade { Streak }
import ../rules/picture
import ../rules/sight

const halo_shrink = 10

// The halo is a tiny copy, which blurs when it's stretched back. Not every browser has blur
// filters.
pub type Plate { sharp: OffscreenCanvas, halo: OffscreenCanvas }

pub fn Plate.new(streaks: [Streak]) -> Plate {
  sharp = OffscreenCanvas(picture.width, picture.height)
  pen_for(sharp).put_image_data(image_of(picture.develop(streaks)), 0, 0)

  halo = OffscreenCanvas(picture.width / halo_shrink, picture.height / halo_shrink)
  halo_pen = pen_for(halo)
  halo_pen.image_smoothing_quality = :high
  halo_pen.draw_image(sharp, 0, 0, halo.width, halo.height)
  Plate { sharp, halo }
}

fn pen_for(canvas: OffscreenCanvas) -> OffscreenCanvasRenderingContext2D {
  canvas.get_context("2d") else panic("a new canvas has no 2D context")
}

fn image_of(developed: picture.Picture) -> ImageData {
  image = ImageData(picture.width, picture.height)
  image.data.update((edit bytes) => {
    for i, pixel in developed.pixels {
      bytes[4 * i] = pixel.red
      bytes[4 * i + 1] = pixel.green
      bytes[4 * i + 2] = pixel.blue
      bytes[4 * i + 3] = 255
    }
  })

  image
}

// Adds the plate's light to whatever is under it.
pub fn Plate.shine(self, pen: CanvasRenderingContext2D, strength: F64) {
  pen.save()
  pen.global_composite_operation = :screen
  for (layer, share) in [(@halo, 0.3), (@sharp, 1.0)] {
    pen.global_alpha = strength * share
    pen.draw_image(
      layer,
      -sight.half_width,
      -sight.half_height,
      2 * sight.half_width,
      2 * sight.half_height,
    )
  }

  pen.restore()
}
