// Links and saved work name a case only by its level and number. If one of these fails, the change
// has given people's links other puzzles, so it's the change that has to go, and not the pin.
import codec
import sha256 { sha256 }
import test_tabs
import ./heist { Heist, Time }
import ./playing { open_game, read_map }
import ./samples { map_text }
import ./setter { Level, set_puzzle }

// The clues, the answer's two maps, and the round.
fn summary(level: Level, number: Int) -> List<Text> {
  found = set_puzzle(level, number)
  [
    map_text(found.clues, :before),
    map_text(found.clues, :after),
    answer_text(found.heist, :before),
    answer_text(found.heist, :after),
    found.heist.round.map(house => house.name()).join(" "),
  ]
}

fn answer_text(heist: Heist, time: Time) -> Text {
  grades = heist.street.houses().map(house => "{heist.grade(time, house)}")
  grades.chunks(heist.street.width).list().map(row => row.join("")).join(" ")
}

fn fingerprint(level: Level, numbers: [Int]) -> Text {
  codec.hex(sha256(numbers.flat_map(number => summary(level, number)).join("\n"))[..8])
}

fn first_cases(count: Int) -> List<Int> { List.filled_by(count, i => i + 1) }

test "each street's first case keeps its clues and its answer" {
  expect summary(:mews, 1) == [
    "..4. 2135 5314 ...3",
    ".5.1 4..5 ...4 1..3",
    "3241 2135 5314 1423",
    "3541 4325 5234 1453",
    "B3 B4 C4 C3 C2 C1 B1 A1 A2 B2",
  ]
  expect summary(:lane, 1) == [
    ".... ..31 13.. ..1.",
    "..4. .35. 4... .2..",
    "5123 2431 1342 3215",
    "5143 2354 4532 3215",
    "A2 B2 C2 C1 D1 D2 D3 C3 B3 A3",
  ]
  expect summary(:crescent, 1) == [
    "5...3 ..4.. ..... 3..2. ..254",
    ".2... 1.... 4.13. ...6. 6....",
    "52613 15432 23145 34521 61254",
    "52643 15426 46135 34561 61254",
    "A4 B4 C4 D4 D3 E3 E2 E1 D1 D2 C2 B2 B3 A3",
  ]
  expect summary(:square, 1) == [
    "..6... .5.... ...... 7..3.. ...... ...4..",
    "...... .31... .....5 .5.316 .1.... ......",
    "346521 251634 432165 764312 617243 123457",
    "365721 531674 472165 754316 617543 123457",
    "B2 B1 C1 D1 D2 E2 F2 F3 F4 F5 E5 D5 D4 C4 B4 B3 A3 A2",
  ]
}

// To see which cases have changed, run
// `stet eval --since HEAD site/src/numbering.tests 'summary(:mews, each(1..=1000))'`.
test "the cases that people will reach keep their puzzles" {
  set_time_limit(120s)
  expect fingerprint(:mews, first_cases(1000)) == "7b3654092e37fa5c"
  expect fingerprint(:lane, first_cases(500)) == "a0e70e75c0ddcc64"
  expect fingerprint(:crescent, first_cases(200)) == "1dd192dd7ba1e832"
  expect fingerprint(:square, first_cases(100)) == "c251e5ef13e93632"
}

test "large case numbers keep their puzzles" {
  numbers = [255, 256, 65_535, 65_536, 16_777_217, 123_456_789, 999_999_999]
  expect Level.all.map(level => fingerprint(level, numbers))
    == ["4506dd2527cb69e2", "c47480d6d7d2a098", "7b976eae9cafbbf2", "9e361d42c3a805ab"]
}

// The tests above run as native code, and the page runs as JavaScript.
test "a link opens the puzzle that's pinned" with test_tabs {
  set_time_limit(120s)
  for level in Level.all {
    for number in [1, 999_999_999] {
      tab = open_game("/?street={level.name}&case={number}")
      expect [read_map(tab, "before"), read_map(tab, "after")] == summary(level, number)[..2]
      tab.close()
    }
  }
}
