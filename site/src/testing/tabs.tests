// Opens the page in a browser's tab.
import json
import test_tabs { BrowserTab, css, open_blank_tab }
import ../rules/album { Album, Keepsake }

pub data Screen { width: Int, height: Int, is_touch: Bool = true }

// A small window and a low frame rate keep the tests quick, and change nothing about the game.
const small_window = Screen { width: 860, height: 700, is_touch: false }

// `saved` is the text of the album that the browser already has. Tabs share what's saved, unless
// they're in different browsers.
pub fn open_game(
  address: Str,
  screen: Screen = small_window,
  saved: Str? = none,
  browser: Str = "tab",
) -> BrowserTab {
  tab = open_blank_tab(browser: browser)
  if screen.is_touch { tab.add_touch_screen() }
  tab.resize(screen.width, screen.height)
  tab.set_frame_rate(10)
  if saved is not none {
    tab.visit("/nowhere")
    tab.store(:local, "album", saved)
  }

  tab.visit(address)
  tab
}

// Opens the closer look at the only picture, which is a free one.
pub fn look_at(picture: Keepsake) -> BrowserTab {
  var kept = Album()
  kept.keep(picture)
  tab = open_game("/gallery", saved: json.encode(kept))
  tab.click(css(".frame"))
  tab
}
