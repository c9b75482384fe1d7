// Steps and questions that the page tests share.
import test_tabs { BrowserTab, css }

// The first case of the Mews, worked out by hand.
pub const first_before = "3241 2135 5314 1423"
pub const first_after = "3541 4325 5234 1453"
pub const first_round = "B3 B4 C4 C3 C2 C1 B1 A1 A2 B2 B3"

pub fn plot(map: Str, house: Str) -> Text { css("#plot-{map}-{house}") }

// A map's pots as they're drawn, a row at a time, with a dot for a blank.
pub fn read_map(tab: BrowserTab, map: Str) -> Text {
  width = F64(tab.count(css(".map.{map} .plot"))).sqrt().to_int_clamped(1, 6)
  var rows = List<Text>()
  for row in 1..=width {
    grades = List.filled_by(width, column => {
      tab.texts(css("#plot-{map}-{"ABCDEF"[column..column + 1]}{row} .pot text")).first() else "."
    })
    rows.push(grades.join(""))
  }

  rows.join(" ")
}

pub fn enter(tab: BrowserTab, map: Str, house: Str, grade: Int) {
  tab.click(plot(map, house))
  tab.click("Grade {grade}")
}
