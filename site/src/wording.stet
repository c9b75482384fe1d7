// Puts a hint into words.
import ./board { Board }
import ./deduction { Deduction, impossible_if_visited, is_in_line, obstacle, options }
import ./hints { Hint, deductions }
import ./sheet { Fact, Place, Sheet }
import ./street { House }

// Says where to look, and no more.
pub fn nudge(sheet: Sheet, hint: Hint) -> Text {
  fact = hint.fact()
  panel = if fact is :grade(place, _) { "the {place.time.title} map" } else { "the street" }
  spot = "{hint.subject().name()} on {panel}"
  if hint is not :next(_) { return "Something has gone astray. Look again at {spot}." }
  if deductions(sheet).any(found => found.fact.side() != fact.side()) { return "Look at {spot}." }
  match fact.side() {
    :maps => "The street has run dry for now. Look at {spot}."
    :route => "The maps have run dry for now. Look at {spot}."
  }
}

pub fn nothing_more(house: House) -> Text {
  "Nothing more can be worked out about {house.name()} for now."
}

// `details` has a line for each neighbor that's ruled out.
pub data Explanation { summary: Text, details: List<Text> = [] }

// A deduction is made from the board without its mistakes, so that's where its reasons come from.
pub fn explanation_on(board: Board, hint: Hint) -> Explanation {
  explain(board.without_mistakes().sheet, hint)
}

pub fn explain(sheet: Sheet, hint: Hint) -> Explanation { explain_quoting(sheet, sheet, hint) }

// Takes its reasons from `sheet`, but the pots and pencil marks that it quotes from `quoted`.
pub fn explain_quoting(sheet: Sheet, quoted: Sheet, hint: Hint) -> Explanation {
  match hint {
    :mistake(fact) => Explanation { summary: denial(fact) }
    :wrong_strike(fact) => Explanation { summary: "You were too quick to strike {struck(fact)}." }
    :next(found) => if found.fact is :grade(place, grade) {
      Explanation { summary: explain_grade(sheet, quoted, place, grade, found.reason) }
    } else {
      explain_route(sheet, quoted, hint.subject(), found)
    }
  }
}

fn denial(fact: Fact) -> Text {
  match fact {
    :grade(place, grade) => "{place.house.name()} isn't a {grade} on the {place.time.title} map."
    :step(from, to) => "He didn't go from {from.name()} to {to.name()}."
    :visited(house) => "He didn't call at {house.name()}."
    :skipped(house) => "He didn't skip {house.name()}."
  }
}

fn struck(fact: Fact) -> Text {
  match fact {
    :grade(place, grade) => "{grade} from {place.house.name()} on the {place.time.title} map"
    :step(from, to) => "the step from {from.name()} to {to.name()}"
    :visited(_) | :skipped(_) => panic("a mark can't be struck")
  }
}

fn explain_grade(
  sheet: Sheet,
  quoted: Sheet,
  place: Place,
  grade: Int,
  reason: deduction.Reason,
) -> Text {
  (:same_pot(twin) | :only_grade_for_both(twin)) =
    reason else return explain_last_grade(sheet, place, grade)
  (before, after) = if place.time == :before { (place, twin) } else { (twin, place) }
  link = if twin.house == place.house {
    "He skipped {place.house.name()}, and left its pot alone."
  } else {
    "He carried a pot from {before.house.name()} to {after.house.name()}, adding one grade."
  }

  known = if reason is :same_pot(_) {
    holding(quoted, twin)
  } else {
    both_holdings(quoted, before, after)
  }

  who = if twin.house == place.house { "it" } else { place.house.name() }
  "{link} {known}, so {who} {verb(place)} with a {grade}."
}

fn explain_last_grade(sheet: Sheet, place: Place, grade: Int) -> Text {
  var sentences = List<Text>(), left = sheet.street.grades().filter(other => other != grade)
  in_line = left.filter(other => is_in_line(sheet, place, other))
  if not in_line.is_empty() {
    sentences.push(
      "The row and column of {place.house.name()} already have {listed(in_line, "and")}."
    )
    left.retain(other => not in_line.has(other))
  }

  if impossible_if_visited(sheet, place) is some(extreme) and left.has(extreme) {
    deed = if place.time == :before { "takes" } else { "leaves" }
    sentences.push("He called there, and he never {deed} a {extreme}.")
    left.retain(other => other != extreme)
  }

  // Only a strike can have ruled out the rest.
  if not left.is_empty() { sentences.push("You struck {listed(left, "and")}.") }
  "{sentences.join(" ")} That leaves {grade}."
}

fn explain_route(sheet: Sheet, quoted: Sheet, house: House, found: Deduction) -> Explanation {
  name = house.name()
  (before, after) = (Place { time: :before, house }, Place { time: :after, house })
  (exits, entries) = (closed_exits(sheet, quoted, house), closed_entries(sheet, quoted, house))
  match (found.reason, found.fact) {
    (:pot_changed, _) => Explanation {
      summary: "{both_holdings(quoted, before, after)}. The pot changed, so he called there.",
    }
    (:no_way_out, _) if options(sheet, before) == [sheet.street.top_grade()] => Explanation {
      summary: "{holding(quoted, before)}, which can't be improved. So he skipped it.",
    }
    (:no_way_in, _) if options(sheet, after) == [1] => Explanation {
      summary: "{holding(quoted, after)}, and no polished pot is that poor. So he skipped it.",
    }
    (:no_way_out, _) => Explanation {
      summary: "The pot from {name} has nowhere to go, so he skipped it.",
      details: exits,
    }
    (:no_way_in, _) => Explanation {
      summary: "No pot could have come to {name}, so he skipped it.",
      details: entries,
    }
    (:dead_end(neighbor), _) => Explanation {
      summary: "He could only reach and leave {name} by way of {neighbor.name()}. He never doubles back, so he skipped it.",
      details: entries + exits,
    }
    (:only_way_out, :step(_, to)) => Explanation {
      summary: "He called at {name}, and can only have gone on to {to.name()}.",
      details: exits,
    }
    (:only_way_in, :step(from, _)) => Explanation {
      summary: "He called at {name}, and can only have come from {from.name()}.",
      details: entries,
    }
    else => Explanation { summary: "The loop is closed without {name}, so he skipped it." }
  }
}

fn closed_exits(sheet: Sheet, quoted: Sheet, from: House) -> List<Text> {
  sheet.street.neighbors(from).filter_map(to => {
    why = match try obstacle(sheet, from, to) {
      :skipped => "he skipped it"
      :turns_back => "he came from there"
      :already_left | :already_entered => "its pot came from elsewhere"
      :closes_too_soon => "the loop would close too soon"
      :struck => "you struck it"
      :wrong_grade => {
        gifts = options(quoted, Place { time: :before, house: from }).map(grade => grade + 1)
        "it ended with {choices(quoted, Place { time: :after, house: to })}, not {on_scale(sheet, gifts)}"
      }
    }

    "Not to {to.name()}: {why}."
  })
}

fn closed_entries(sheet: Sheet, quoted: Sheet, to: House) -> List<Text> {
  sheet.street.neighbors(to).filter_map(from => {
    why = match try obstacle(sheet, from, to) {
      :skipped => "he skipped it"
      :turns_back => "he went there next"
      :already_left | :already_entered => "its pot went elsewhere"
      :closes_too_soon => "the loop would close too soon"
      :struck => "you struck it"
      :wrong_grade => {
        needs = options(quoted, Place { time: :after, house: to }).map(grade => grade - 1)
        "it began with {choices(quoted, Place { time: :before, house: from })}, not {on_scale(sheet, needs)}"
      }
    }

    "Not from {from.name()}: {why}."
  })
}

// As in "B2 began with a 3 or 4". For a blank, those are the grades that the pencil shows.
fn holding(sheet: Sheet, place: Place) -> Text {
  "{place.house.name()} {verb(place)} with {choices(sheet, place)}"
}

fn both_holdings(sheet: Sheet, before: Place, after: Place) -> Text {
  if before.house != after.house {
    return "{holding(sheet, before)} and {holding(sheet, after)}"
  }

  "{holding(sheet, before)} and ended with {choices(sheet, after)}"
}

fn verb(place: Place) -> Str {
  if place.time == :before { "began" } else { "ended" }
}

fn choices(sheet: Sheet, place: Place) -> Text {
  "a {listed(options(sheet, place).map(grade => Int(grade)), "or")}"
}

fn on_scale(sheet: Sheet, grades: [Int]) -> Text {
  "a {listed(grades.filter(grade => 1 <= grade <= sheet.street.top_grade()), "or")}"
}

// As in "2, 4 or 5".
pub fn listed(numbers: [Int], conjunction: Str) -> Text {
  listed_words(numbers.map(number => "{number}"), conjunction)
}

pub fn listed_words(words: [Text], conjunction: Str) -> Text {
  if words.size < 2 { return words.join("") }
  "{words[..words.size - 1].join(", ")} {conjunction} {words[words.size - 1]}"
}
