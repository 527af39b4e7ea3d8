import test_tabs { BrowserTab, css, wait }
import ./play { open_game }
import ./verdict { paint_the_boat, shown_score }

with test_tabs

const notice =
  "Your saved pictures and stars couldn't be read. Your next picture starts a new gallery."

fn open_with_text(text: Str?, address: Str) -> BrowserTab {
  tab = open_game("/nowhere")
  tab.store(:local, "album", text)
  tab.visit(address)
  tab
}

// Goes through the requests and the gallery, and ends on the painting screen.
fn expect_on_each_screen(tab: BrowserTab, has_notice: Bool) {
  for link in ["Requests", "Gallery", "Painting With Your Eyelids"] {
    tab.click(link)
    expect tab.is_visible(notice) == has_notice
  }
}

test "a damaged gallery is announced and left alone, until a picture of the player's is kept" {
  set_time_limit(120s)

  tab = open_with_text("[broken", "/")
  expect_on_each_screen(tab, has_notice: true)
  tab.reload()
  expect_on_each_screen(tab, has_notice: true)

  tab.click("Show me")
  wait(17s)
  expect shown_score(tab) == 100 and tab.is_visible(notice)
  expect tab.stored(:local, "album") == "[broken" and tab.stored_keys(:local) == ["album"]

  tab.click("Your turn")
  paint_the_boat(tab)
  expect shown_score(tab) >= 85 and not tab.is_visible(notice)
  tab.reload()
  expect_on_each_screen(tab, has_notice: false)
  tab.click("Gallery")
  expect tab.texts(css(".tally")) == ["1 picture"]
  expect tab.stored(:local, "album.unread") == "[broken"
}
