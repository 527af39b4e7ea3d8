import test_tabs { css, open_tab }

test "the page opens on the first request" with test_tabs {
  tab = open_tab("/")
  expect tab.texts(css("h1")) == ["A red boat under a yellow moon"]
}
