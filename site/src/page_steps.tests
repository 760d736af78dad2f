// What the page tests have in common.
import test_tabs { BrowserTab, css }

pub fn enter(tab: BrowserTab, field: Str, text: Str) {
  tab.type(field, text)
  tab.press("enter")
}

// The routes that are offered, in the order of rats, cats and rabbits, each with its adults first.
pub fn ways_in(tab: BrowserTab) -> Text {
  tab.texts(css(".ways > :not(.age)")).join(" ").replace("No route", "-")
}
