// Puts a hint into words. Nothing here has a say in which hint is given, so any of it can be
// reworded. To quote another pot or pencil mark, add it in evidence.stet, where it does have a say.
import ./board { Board }
import ./deduction { Deduction, Reason, impossible_if_visited, is_in_line }
import ./evidence { ClosedWay, Evidence, Quote, evidence_for }
import ./hints { Hint, deductions }
import ./sheet { Fact, Place, Sheet }
import ./street { House }

// Says where to look, and no more.
pub fn nudge(sheet: Sheet, hint: Hint) -> Text {
  fact = hint.fact()
  panel = if fact is :grade(place, _) { "the {place.time.title} map" } else { "the street" }
  spot = "{hint.subject().name()} on {panel}"
  if hint is not :next(_) { return "Something has gone astray. Look again at {spot}." }
  if deductions(sheet).any(found => found.fact.side() != fact.side()) { return "Look at {spot}." }
  match fact.side() {
    :maps => "The street has run dry for now. Look at {spot}."
    :route => "The maps have run dry for now. Look at {spot}."
  }
}

pub fn nothing_more(house: House) -> Text {
  "Nothing more can be worked out about {house.name()} for now."
}

// `details` has a line for each neighbor that's ruled out.
pub data Explanation { summary: Text, details: List<Text> = [] }

// A deduction is made from the board without its mistakes, so that's where its reasons come from.
pub fn explanation_on(board: Board, hint: Hint) -> Explanation {
  explain(board.without_mistakes().sheet, hint)
}

pub fn explain(sheet: Sheet, hint: Hint) -> Explanation {
  match hint {
    :mistake(fact) => Explanation { summary: denial(fact) }
    :wrong_strike(fact) => Explanation { summary: "You were too quick to strike {struck(fact)}." }
    :next(found) => {
      Evidence { pots, closed_ways } = evidence_for(sheet, found)
      summary = if found.fact is :grade(place, grade) {
        explain_grade(sheet, place, grade, found.reason, pots)
      } else {
        explain_route(sheet, hint.subject(), found, pots)
      }

      Explanation { summary, details: closed_ways.map(closed => ruling_out(sheet, closed)) }
    }
  }
}

fn denial(fact: Fact) -> Text {
  match fact {
    :grade(place, grade) => "{place.house.name()} isn't a {grade} on the {place.time.title} map."
    :step(from, to) => "He didn't go from {from.name()} to {to.name()}."
    :visited(house) => "He didn't call at {house.name()}."
    :skipped(house) => "He didn't skip {house.name()}."
  }
}

fn struck(fact: Fact) -> Text {
  match fact {
    :grade(place, grade) => "{grade} from {place.house.name()} on the {place.time.title} map"
    :step(from, to) => "the step from {from.name()} to {to.name()}"
    :visited(_) | :skipped(_) => panic("a mark can't be struck")
  }
}

fn explain_grade(sheet: Sheet, place: Place, grade: Int, reason: Reason, pots: [Quote]) -> Text {
  (:same_pot(twin) | :only_grade_for_both(twin)) =
    reason else return explain_last_grade(sheet, place, grade)
  (before, after) = if place.time == :before { (place, twin) } else { (twin, place) }
  link = if twin.house == place.house {
    "He skipped {place.house.name()}, and left its pot alone."
  } else {
    "He carried a pot from {before.house.name()} to {after.house.name()}, adding one grade."
  }

  who = if twin.house == place.house { "it" } else { place.house.name() }
  "{link} {holdings(sheet, pots)}, so {who} {verb(place)} with a {grade}."
}

fn explain_last_grade(sheet: Sheet, place: Place, grade: Int) -> Text {
  var sentences = List<Text>(), left = sheet.street.grades().filter(other => other != grade)
  in_line = left.filter(other => is_in_line(sheet, place, other))
  if not in_line.is_empty() {
    sentences.push(
      "The row and column of {place.house.name()} already have {listed(in_line, "and")}."
    )
    left.retain(other => not in_line.has(other))
  }

  if impossible_if_visited(sheet, place) is some(extreme) and left.has(extreme) {
    deed = if place.time == :before { "takes" } else { "leaves" }
    sentences.push("He called there, and he never {deed} a {extreme}.")
    left.retain(other => other != extreme)
  }

  // Only a strike can have ruled out the rest.
  if not left.is_empty() { sentences.push("You struck {listed(left, "and")}.") }
  "{sentences.join(" ")} That leaves {grade}."
}

fn explain_route(sheet: Sheet, house: House, found: Deduction, pots: [Quote]) -> Text {
  name = house.name()
  match (found.reason, found.fact) {
    (:pot_changed, _) => "{holdings(sheet, pots)}. The pot changed, so he called there."
    (:no_way_out, _) if pots.is_empty() =>
      "The pot from {name} has nowhere to go, so he skipped it."
    (:no_way_out, _) => "{holdings(sheet, pots)}, which can't be improved. So he skipped it."
    (:no_way_in, _) if pots.is_empty() => "No pot could have come to {name}, so he skipped it."
    (:no_way_in, _) =>
      "{holdings(sheet, pots)}, and no polished pot is that poor. So he skipped it."
    (:dead_end(neighbor), _) => "He could only reach and leave {name} by way of {neighbor.name()}. He never doubles back, so he skipped it."
    (:only_way_out, :step(_, to)) =>
      "He called at {name}, and can only have gone on to {to.name()}."
    (:only_way_in, :step(from, _)) =>
      "He called at {name}, and can only have come from {from.name()}."
    else => "The loop is closed without {name}, so he skipped it."
  }
}

fn ruling_out(sheet: Sheet, closed: ClosedWay) -> Text {
  why = match (closed.obstacle, closed.way) {
    (:skipped, _) => "he skipped it"
    (:turns_back, :exit) => "he came from there"
    (:turns_back, :entry) => "he went there next"
    (:already_left | :already_entered, :exit) => "its pot came from elsewhere"
    (:already_left | :already_entered, :entry) => "its pot went elsewhere"
    (:closes_too_soon, _) => "the loop would close too soon"
    (:struck, _) => "you struck it"
    (:wrong_grade, _) => {
      (held, needed) = closed.grades_compared()
      "it {holding(sheet, held)}, not {choices(sheet, needed)}"
    }
  }

  preposition = if closed.way == :exit { "to" } else { "from" }
  "Not {preposition} {closed.neighbor.name()}: {why}."
}

// As in "A1 began with a 2 and B1 ended with a 3". A house is named only once.
fn holdings(sheet: Sheet, pots: [Quote]) -> Text {
  if pots is [before, after] and before.place.house == after.place.house {
    return "{before.place.house.name()} {holding(sheet, before)} and {holding(sheet, after)}"
  }

  pots.map(pot => "{pot.place.house.name()} {holding(sheet, pot)}").join(" and ")
}

// As in "began with a 3 or 4".
fn holding(sheet: Sheet, pot: Quote) -> Text { "{verb(pot.place)} with {choices(sheet, pot)}" }

fn verb(place: Place) -> Str {
  if place.time == :before { "began" } else { "ended" }
}

fn choices(sheet: Sheet, quote: Quote) -> Text { "a {listed(quote.grades(sheet), "or")}" }

// As in "2, 4 or 5".
pub fn listed(numbers: [Int], conjunction: Str) -> Text {
  listed_words(numbers.map(number => "{number}"), conjunction)
}

pub fn listed_words(words: [Text], conjunction: Str) -> Text {
  if words.size < 2 { return words.join("") }
  "{words[..words.size - 1].join(", ")} {conjunction} {words[words.size - 1]}"
}
