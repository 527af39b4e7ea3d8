// A plate is a developed afterimage in a form that a canvas can draw.
import browser
import ../rules/doze { fully_fresh }
import ../rules/parade { Streak }
import ../rules/picture
import ../rules/sight

const halo_shrink = 10

// The halo is a tiny copy, which blurs when it's stretched back. Not every browser has blur
// filters.
pub type Plate { sharp: OffscreenCanvas, halo: OffscreenCanvas }

pub fn Plate.new(streaks: [Streak]) -> Plate {
  halo = OffscreenCanvas(picture.width / halo_shrink, picture.height / halo_shrink)
  plate = Plate { sharp: canvas_of(streaks), halo }
  plate.draw_halo()
  plate
}

fn Plate.draw_halo(self) {
  pen = pen_for(@halo)
  pen.image_smoothing_quality = :high
  pen.draw_image(@sharp, 0, 0, @halo.width, @halo.height)
}

fn canvas_of(streaks: [Streak]) -> OffscreenCanvas {
  canvas = OffscreenCanvas(picture.width, picture.height)
  pen_for(canvas).put_image_data(image_of(picture.develop(streaks)), 0, 0)
  canvas
}

fn pen_for(canvas: OffscreenCanvas) -> OffscreenCanvasRenderingContext2D {
  canvas.get_context("2d") else panic("a new canvas has no 2D context")
}

fn image_of(developed: picture.Picture) -> ImageData {
  image = ImageData(picture.width, picture.height)
  image.data.update((edit bytes) => {
    for i, pixel in developed.pixels {
      bytes[4 * i] = pixel.red
      bytes[4 * i + 1] = pixel.green
      bytes[4 * i + 2] = pixel.blue
      bytes[4 * i + 3] = 255
    }
  })

  image
}

// Adds the plate's light to whatever is under it.
pub fn Plate.shine(self, pen: CanvasRenderingContext2D) {
  pen.save()
  pen.global_composite_operation = :screen
  for (layer, share) in [(@halo, 0.3), (@sharp, 1.0)] {
    pen.global_alpha = share
    pen.draw_image(
      layer,
      -sight.half_width,
      -sight.half_height,
      2 * sight.half_width,
      2 * sight.half_height,
    )
  }

  pen.restore()
}

// Developing is too slow to do on every frame. Nor can a whole plate be dimmed, since its overlaps
// were cut off at full brightness. So each streak is developed once, and dimmed by itself.
pub type FadingPlate { plate: Plate, layers: List<Layer> }

type Layer { fresh: Streak, canvas: OffscreenCanvas }

pub fn FadingPlate.new() -> FadingPlate { FadingPlate { plate: Plate([]), layers: [] } }

pub fn FadingPlate.shine(edit self, pen: CanvasRenderingContext2D, streaks: [Streak]) {
  if streaks.is_empty() { return }
  mixer = pen_for(@plate.sharp)
  mixer.save()
  mixer.fill_style = "black"
  mixer.fill_rect(0, 0, picture.width, picture.height)
  mixer.global_composite_operation = :lighter
  for i, streak in streaks {
    fresh = Streak { ..streak, freshness: fully_fresh }
    if @layers.get(i)?.fresh != fresh {
      @layers.truncate(i)
      @layers.push(Layer { fresh, canvas: canvas_of([fresh]) })
    }

    mixer.global_alpha = F64(streak.freshness) / F64(fully_fresh)
    mixer.draw_image(@layers[i].canvas, 0, 0)
  }

  mixer.restore()
  @plate.draw_halo()
  @plate.shine(pen)
}
