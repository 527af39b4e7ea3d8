// Reads back what the page says.
import test_tabs { BrowserTab, css }

pub fn glimpses_left(tab: BrowserTab) -> Text { tab.texts(css(".glimpses p"))[0] }

pub fn is_open(tab: BrowserTab) -> Bool {
  tab.name_of(css(".stage")) == "The parade, through an open eye"
}

pub fn shown_score(tab: BrowserTab) -> Int { percent_in(tab.texts(css(".score strong"))[0]) }

pub fn shown_figure(tab: BrowserTab, label: Str) -> Int {
  percent_in(tab.texts(css(".figure", showing: label))[0])
}

fn percent_in(text: Str) -> Int {
  figure = text.words().list().last() else panic("there's no figure")
  figure.replace("%", "").to_int() else panic("the figure isn't a number")
}

pub fn expect_nothing_earned(tab: BrowserTab) {
  tab.click("Requests")
  expect tab.texts(css(".tally")) == ["0 of 27 stars"]
  expect tab.texts(css(".caption > :last-child")).all(it => it == "Not painted yet")
}

// Opens the only picture, which is a boat with no moon, and checks its figures and its sentences.
pub fn expect_moonless_boat(tab: BrowserTab, account: [Str]) {
  tab.click(css(".frame"))
  expect tab.is_visible("What you saw: 50% alike")
  expect tab.texts(css(".figure")) == ["Position 92%", "Color 99%", "Strength 97%"]
  expect tab.texts(css(".close-look p")) == account.map(line => Text(line))
}
