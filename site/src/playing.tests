// Steps and questions that the page tests share.
import test_tabs { BrowserTab, becomes_true, css, open_blank_tab, open_tab }

// The first case of the Mews, worked out by hand.
pub const first_before = "3241 2135 5314 1423"
pub const first_after = "3541 4325 5234 1453"
pub const first_round = "B3 B4 C4 C3 C2 C1 B1 A1 A2 B2 B3"

pub fn open_game(address: Str = "/") -> BrowserTab {
  tab = open_tab(address)
  wait_for_case(tab)
  tab
}

pub fn open_on_phone(address: Str, width: Int, height: Int) -> BrowserTab {
  tab = open_blank_tab()
  tab.add_touch_screen()
  tab.resize(width, height)
  tab.visit(address)
  wait_for_case(tab)
  tab
}

pub fn wait_for_case(tab: BrowserTab) {
  expect becomes_true(1s, () => tab.count(css("main:not([inert])")) == 1)
}

pub fn scroll_to_foot(tab: BrowserTab) { tab.scroll_by(css("main"), 0.0, 5000.0) }

pub const desk = css("section.desk")
pub const hint_button = css(".tools .primary")
pub const note = css(".note[role='status']")

// All that the desk's note says: its paragraph, and then any lines that are listed under it.
pub fn said(tab: BrowserTab) -> List<Text> {
  lines = tab.texts(css(".note p, .note li"))
  expect tab.texts(note) == [lines.join(" ")]
  lines
}

pub fn answer_to(tab: BrowserTab, button: Str) -> List<Text> {
  tab.click(button)
  said(tab)
}

pub fn plot(map: Str, house: Str) -> Text { css("#plot-{map}-{house}") }

// A map's pots as they're drawn, a row at a time, with a dot for a blank.
pub fn read_map(tab: BrowserTab, map: Str) -> Text {
  width = F64(tab.count(css(".map.{map} .plot"))).sqrt().to_int_clamped(1, 6)
  var rows = List<Text>()
  for row in 1..=width {
    grades = List.filled_by(width, column => {
      tab.texts(css("#plot-{map}-{"ABCDEF"[column..column + 1]}{row} .pot text")).first() else "."
    })

    rows.push(grades.join(""))
  }

  rows.join(" ")
}

pub fn enter(tab: BrowserTab, map: Str, house: Str, grade: Int) {
  tab.click(plot(map, house))
  tab.click("Grade {grade}")
}

pub const street = css("#street")

// What a screen reader is told of the house at the street's cursor.
pub fn announcement(tab: BrowserTab) -> Text { tab.texts(css(".street [aria-live]")).join("") }

// Moves the pointer to the middle of a house, or to some way beside it.
pub fn point_at(tab: BrowserTab, house: Str, east: F64 = 0.0, south: F64 = 0.0) {
  tab.point_at(street, 100.0 * F64(house[0] - 'A') + east, 100.0 * F64(house[1] - '1') + south)
}

pub fn tap(tab: BrowserTab, house: Str, east: F64 = 0.0) {
  point_at(tab, house, east: east)
  tab.pointer_down()
  tab.pointer_up()
}

pub fn drag_through(tab: BrowserTab, houses: Str) {
  for stop, house in houses.words().list() {
    point_at(tab, house)
    if stop == 0 { tab.pointer_down() }
  }

  tab.pointer_up()
}

// The steps that are drawn, such as "A1>B1", going by where each road begins and ends.
pub fn read_route(tab: BrowserTab) -> Text {
  var steps = List<Text>()
  for index in 1..=tab.count(css(".step")) {
    road = css(".steps > :nth-child({index}) .road")
    steps.push("{house_at(tab, road, "x1", "y1")}>{house_at(tab, road, "x2", "y2")}")
  }

  steps.join(" ")
}

// The struck steps, such as "A1>B1", going by where each sign stands and the way that it faces.
pub fn read_struck_steps(tab: BrowserTab) -> Text {
  var steps = List<Text>()
  for index in 1..=tab.count(css(".struck-steps > *")) {
    placing = tab.attribute(css(".struck-steps > :nth-child({index})"), "transform")
      else panic("a sign is placed")
    numbers =
      placing.replace("translate(", "").replace(".0", "").replace("rotate(", "").replace(")", "")
    [some(x), some(y), some(degrees)] =
      numbers.words().list().map(word => word.to_int()) else panic("the sign is at {placing}")
    (east, south) = [(50, 0), (0, 50), (-50, 0), (0, -50)][(degrees / 90).floor_mod(4)]
    steps.push("{house_named(x - east, y - south)}>{house_named(x + east, y + south)}")
  }

  steps.sorted().join(" ")
}

fn house_at(tab: BrowserTab, element: Str, x: Str, y: Str) -> Text {
  house_named(whole_number(tab, element, x), whole_number(tab, element, y))
}

fn house_named(x: Int, y: Int) -> Text { "{"ABCDEF"[x / 100..x / 100 + 1]}{y / 100 + 1}" }

fn whole_number(tab: BrowserTab, element: Str, name: Str) -> Int {
  text = tab.attribute(element, name) else panic("there's no {name}")
  text.to_int() else panic("{name} is {text}")
}

// Fills in both maps of the first case by the keys.
pub fn fill_first_maps(tab: BrowserTab) {
  for (map, answer) in [("before", first_before), ("after", first_after)] {
    for row, grades in answer.words().list() {
      tab.click(plot(map, "A{row + 1}"))
      for column in 0..4 {
        tab.press(grades[column..column + 1])
        tab.press("right")
      }
    }
  }
}

pub fn solve_first_case(tab: BrowserTab) {
  fill_first_maps(tab)
  drag_through(tab, first_round)
}
