// A finished picture, on a shut eyelid.
import browser
import ./draw/eye
import ./draw/pen { cream, ink }
import ./draw/plate { Plate }
import ./rules/parade { Streak }

const width = 740
const height = 500

// It's drawn once, so give it a key if its streaks can change.
pub view Thumbnail(streaks: [Streak], label: Str) {
  <canvas
    class="thumbnail"
    width={width}
    height={height}
    role="img"
    aria-label={label}
    on.mount={draw(element, streaks)}
  ></canvas>
}

fn draw(canvas: HTMLCanvasElement, streaks: [Streak]) {
  pen = canvas.get_context("2d") else return

  // A canvas with far more pixels than the screen gives it comes out jagged.
  scale = F64(canvas.client_width) * 2.0 / F64(width)
  canvas.width = (F64(width) * scale).to_int_clamped(1, 4096)
  canvas.height = (F64(height) * scale).to_int_clamped(1, 4096)
  pen.scale(scale, scale)
  pen.translate(width / 2, 230)
  draw_on_eyelid(pen, streaks)
}

fn draw_on_eyelid(pen: CanvasRenderingContext2D, streaks: [Streak]) {
  eye.draw_lashes(pen, 0.0)
  pen.save()
  eye.clip_to_lid(pen, 0.0)
  eye.draw_darkness(pen)
  Plate(streaks).shine(pen)
  pen.restore()
}

// Downloads a picture as a PNG, with its caption underneath.
pub fn save_postcard(streaks: [Streak], caption: Str, file_name: Str) {
  canvas = document.create_element("canvas")
  canvas.width = 1350
  canvas.height = 960
  pen = canvas.get_context("2d") else panic("a new canvas has no 2D context")
  pen.fill_style = cream
  pen.fill_rect(0, 0, canvas.width, canvas.height)
  pen.set_transform(1.5, 0, 0, 1.5, canvas.width / 2, 410)
  draw_on_eyelid(pen, streaks)

  pen.fill_style = ink
  pen.font = "italic bold 28px Georgia, serif"
  pen.text_align = :center
  pen.fill_text(caption, 0, 320, max_width: 840)

  png = await canvas.blob("image/png") else panic("the browser couldn't make a PNG")
  Files.download(File([png], file_name, type: "image/png"))
}
