// The canvas that the game is played on.
import browser
import ./draw/carnival
import ./draw/eye
import ./draw/people
import ./draw/plate { FadingPlate }
import ./rules/round { Round }
import ./saved

const blink_ms = 90.0
const most_pixels_across = 4096

pub view Stage(round: Round) {
  fn animate(canvas: HTMLCanvasElement) {
    pen = canvas.get_context("2d") else return
    var lid = Lid { afterimage: FadingPlate() }
    var last_frame = await Window.next_frame()
    loop {
      fit(pen)
      draw_scene(pen, round)
      lid.draw(pen, round)
      now = await Window.next_frame()
      lid.follow(round, now - last_frame)
      last_frame = now
    }
  }

  label = if round.doze.phase == :open {
    "The parade, through an open eye"
  } else {
    "The parade, behind a shut eye"
  }

  <canvas
    id="stage"
    class="stage"
    role="img"
    aria-label={label}
    on.mount={await animate(element)}
  ></canvas>
}

// Scrolls as it appears, and again whenever `restarts` changes.
pub view ScrollToTheEye(restarts: Int) {
  task scroll {
    restart on restarts

    // After Back or a reload, Stet keeps scrolling to where the page was, until it hears input.
    await sleep(0ms)
    _ = await window.dispatch_event(Event("wheel"))

    // The stage goes last, so it's the one that shows if there's no room for both.
    Window.scroll_into_view("hold")
    Window.scroll_into_view("stage")
  }
}

// Keeps the canvas sharp and the scene's whole height in view. A narrow screen loses the sides.
fn fit(pen: CanvasRenderingContext2D) {
  canvas = pen.canvas
  longest_side = F64(max(canvas.client_width, canvas.client_height))
  sharpness = min(min(window.device_pixel_ratio, 2.0), F64(most_pixels_across) / longest_side)
  width = (F64(canvas.client_width) * sharpness).to_int_clamped(1, most_pixels_across)
  height = (F64(canvas.client_height) * sharpness).to_int_clamped(1, most_pixels_across)
  if canvas.width != width or canvas.height != height {
    canvas.width = width
    canvas.height = height
  }

  scale = F64(height) / (carnival.bottom - carnival.top)
  pen.set_transform(scale, 0, 0, scale, F64(width) / 2.0, -carnival.top * scale)
  pen.line_cap = :round
  pen.line_join = :round
}

fn draw_scene(pen: CanvasRenderingContext2D, round: Round) {
  parade = round.request.parade
  clock = round.smooth_clock()
  seconds = F64(clock) / 1000.0
  carnival.draw_fairground(pen, seconds)
  if round.doze.phase != :awake {
    people.draw_marchers(pen, parade, clock)
    people.draw_kites(pen, parade, clock)
    people.draw_tags(pen, parade, clock)
  }

  people.draw_dozer(pen, seconds, is_asleep: round.doze.phase != :open)
}

type Lid { openness: F64 = 0.0, afterimage: FadingPlate }

fn Lid.follow(edit self, round: Round, elapsed_ms: F64) {
  is_open = round.doze.phase == :open
  step = elapsed_ms / blink_ms
  @openness = (@openness + (if is_open { step } else { -step })).clamp(0.0, 1.0)
}

fn Lid.draw(edit self, pen: CanvasRenderingContext2D, round: Round) {
  parade = round.request.parade
  if @openness > 0.0 { eye.draw_view(pen, parade, round.smooth_clock()) }

  pen.save()
  eye.clip_to_lid(pen, @openness)
  eye.draw_darkness(pen)
  if round.doze.phase != :awake {
    eye.draw_shadows(pen, parade, round.smooth_clock())
    if saved.shows_outlines { eye.draw_outlines(pen, round.outlined()) }
  }

  // A stare's own impression is still growing, and shows once the eyes are shut.
  impressions = round.doze.impressions
  finished = impressions.size - (if round.doze.phase == :open { 1 } else { 0 })
  @afterimage.shine(pen, parade.streaks(impressions[..finished]))
  pen.restore()

  eye.draw_rim(pen, @openness)
  if round.doze.phase == :open { eye.draw_stare_gauge(pen, round.stare_percent()) }
}
