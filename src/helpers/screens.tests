// Reading back what a screen shows, and working its controls.
import test_tabs { BrowserTab, css, role }
import ../../share/helpers { doors }
import ../../share/town { Street, Stretch }

// Its caption, and then its legend.
pub fn figure_text(tab: BrowserTab, number: Int) -> List<Text> {
  tab.texts(css("#figure-{number} figcaption p")) + tab.texts(css("#figure-{number} li"))
}

pub fn label_in(tab: BrowserTab, figure: Int, slot: Str) -> Text {
  tab.texts(css("#figure-{figure} [data-slot={slot}] text")).join(" ")
}

pub fn signatures(tab: BrowserTab) -> List<Text> { tab.texts(css(".signatures p")) }

pub fn press_doors(tab: BrowserTab, first: Str, last: Str) {
  for door in [first, last] { tab.click(role(:button, door)) }
}

// The stretch that a form's street and doors show, which its figures have to draw too.
pub fn shown_stretch(tab: BrowserTab) -> Stretch {
  street = Street.from_name(tab.value("Street")) else never
  numbers = tab.texts(css(".street [aria-pressed=true]")).filter_map(it => it.to_int())
  stretch = doors(street, numbers[0], numbers[numbers.size - 1])
  expect figure_text(tab, 1)[1].starts_with("{stretch.title()},")
  stretch
}

// The numbers that a form offers.
pub fn open_doors(tab: BrowserTab) -> Text { tab.texts(css(".street button:enabled")).join(" ") }
