// Plays the page, as a player would.
import test_tabs { BrowserTab, TestFile, wait }

pub fn stare(tab: BrowserTab, time: Duration) {
  tab.key_down("space")
  wait(time)
  tab.key_up("space")
}

// Lets exactly this many ticks pass. That takes a frame for each tick, so it dozes at a lower rate
// until the time is near.
pub fn wait_ticks(tab: BrowserTab, ticks: Int) {
  tab.set_frame_rate(10)
  wait(100ms * (ticks / 10 - 1))
  tab.set_frame_rate(100)
  wait(10ms * (ticks % 10 + 10))
}

// Gives a full stare at each of these times on the parade's clock, which now reads `from`.
pub fn stare_at(tab: BrowserTab, moments_ms: [Int], from: Int = 0) {
  var clock = from
  for at in moments_ms {
    ticks = (at - clock).ceil_div(10)
    wait_ticks(tab, ticks)

    // The press is the first of a full stare's 80 ticks, and each of the others is 1 ms of parade.
    stare(tab, 790ms)
    clock += 10 * ticks + 79
  }
}

pub fn paint_and_finish(tab: BrowserTab, moments_ms: [Int]) {
  stare_at(tab, moments_ms)
  tab.click("Finish now")
}

// The moon is due at 6.5 seconds and the boat at 14. A stare costs the parade a tenth of its time.
pub fn paint_the_boat(tab: BrowserTab, each_stare: Duration = 800ms) {
  wait(6500ms)
  stare(tab, each_stare)
  wait(7400ms)
  stare(tab, each_stare)
}

pub fn download_postcard(tab: BrowserTab) -> TestFile {
  tab.click("Save as a postcard")

  // Chromium makes the PNG in real time, and one long wait would skip ahead without giving it any.
  for _ in 0..500 {
    if tab.downloads().is_empty() { wait(10ms) } else { break }
  }

  expect tab.downloads().size == 1
  tab.downloads()[0]
}
