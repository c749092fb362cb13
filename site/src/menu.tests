import test_tabs { css, open_tab }
import ./page_steps { text_of }

with test_tabs

test "the picture on the first screen is the kick that its steps describe" {
  tab = open_tab("/")
  expect tab.texts(css(".slip")) == ["pencil", "prolong", "mingle"]
  expect text_of(tab, ".wind-sign b") == "+560"
  expect tab.texts(css("ol i")) == ["mingle", "pencil", "prolong"]
}

test "a match starts against the rival that was chosen" {
  (button, clock, wind) = each(("Full match", "3′", "Wind"), ("Gale shootout", "Round 1", "Gale"))
  tab = open_tab("/")
  tab.click(css(".rival:nth-child(2)"))
  tab.click(button)
  expect text_of(tab, ".team.away") == "Concise City" and text_of(tab, ".clock") == clock
  expect text_of(tab, ".wind-sign").starts_with(wind) and tab.is_focused("Your word")
}

test "a link offers its match, unless it's damaged" {
  expect open_tab("/?match=shootout-concise-7")
    .has_text(css(".challenge"), "gale shootout against Concise City")
  expect open_tab("/?match=shootout-concise").count(css(".challenge")) == 0
}
