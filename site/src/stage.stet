// The canvas that the game is played on.
import browser
import ./draw/carnival
import ./draw/people
import ./rules/round { Round }

pub view Stage(round: Round) {
  fn animate(canvas: HTMLCanvasElement) {
    pen = canvas.get_context("2d") else return
    loop {
      _ = await Window.next_frame()
      fit(pen)
      draw(pen, round)
    }
  }

  <canvas
    class="stage"
    role="img"
    aria-label="A parade of kites"
    on.mount={await animate(element)}
  ></canvas>
}

// Keeps the canvas sharp and the scene's whole height in view. A narrow screen loses the sides.
fn fit(pen: CanvasRenderingContext2D) {
  canvas = pen.canvas
  sharpness = min(window.device_pixel_ratio, 2.0)
  width = (F64(canvas.client_width) * sharpness).to_int_clamped(1, 4096)
  height = (F64(canvas.client_height) * sharpness).to_int_clamped(1, 4096)
  if canvas.width != width or canvas.height != height {
    canvas.width = width
    canvas.height = height
  }

  scale = F64(height) / (carnival.bottom - carnival.top)
  pen.set_transform(scale, 0, 0, scale, F64(width) / 2.0, -carnival.top * scale)
  pen.line_cap = :round
  pen.line_join = :round
}

fn draw(pen: CanvasRenderingContext2D, round: Round) {
  parade = round.request.parade
  clock = round.smooth_clock()
  seconds = F64(clock) / 1000.0
  carnival.draw_fairground(pen, seconds)
  people.draw_marchers(pen, parade, clock)
  people.draw_kites(pen, parade, clock)
  people.draw_tags(pen, parade, clock)
  people.draw_dozer(pen, seconds, is_asleep: round.doze.phase == :shut)
}
