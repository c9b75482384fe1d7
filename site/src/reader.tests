// Reads a hint as a player would, a clause at a time, and checks each against the board. It knows
// nothing of how the words were chosen, and refuses any clause that it doesn't understand.
import ./board { Board }
import ./deduction { deduce_grade, deduce_route }
import ./heist { Heist, Time }
import ./samples { at }
import ./sheet { Fact, Place, Sheet, places }
import ./street { House }

// In a `shape`, @ stands for a house, # for some grades, % for a map, and ~ for "began" or "ended".
data Clause {
  shape: Text = "",
  houses: List<House> = [],
  times: List<Time> = [],
  grades: List<List<Int>> = [],
}

fn clauses(text: Str) -> List<Clause> {
  words = text.words().list()
  var all = List<Clause>(), clause = Clause {}, is_listing = false
  for index, written in words {
    word = written.replace(",", "").replace(".", "").replace(":", "")
    is_before_number = words.get(index + 1) is some(next) and next[0].is_digit()
    if word.to_int() is some(grade) {
      if not is_listing {
        clause.shape += " #"
        clause.grades.push([])
      }

      clause.grades[clause.grades.size - 1].push(grade)
      is_listing = true
      if is_before_number { continue }
    } else if not (is_listing and is_before_number) {
      clause.add(word)
      is_listing = false
    }

    if word != written {
      all.push(replace(edit clause, Clause {}))
      is_listing = false
    }
  }

  expect clause == Clause {}
  all
}

fn Clause.add(edit self, word: Str) {
  if word.size == 2 and word[1].is_digit() {
    @shape += " @"
    @houses.push(at(word))
  } else if word is "Before" | "After" | "began" | "ended" {
    @shape += if word is "Before" | "After" { " %" } else { " ~" }
    @times.push(if word is "Before" | "began" { :before } else { :after })
  } else {
    @shape += " {word}"
  }
}

// `subject` is the house that's ringed, and `latest` is the one that "it" and "there" refer to.
data Reader {
  sheet: Sheet,
  heist: Heist,
  move: Fact,
  subject: House,
  latest: House,
  time: Time = :before,
  is_leaving: Bool = true,
  ruled_out: List<Int> = [],
}

// Each clause's shape, and whether it's true. `move` is what the hint would write, rub out or lift
// the strike from.
fn verdicts(board: Board, move: Fact, subject: House, text: Str) -> List<(Text, Bool)> {
  var reader = Reader {
    sheet: board.sheet,
    heist: board.puzzle.heist,
    move,
    subject,
    latest: subject,
  }

  var found = List<(Text, Bool)>()
  for clause in clauses(text) {
    if clause.houses.first() is some(house) { reader.latest = house }
    if clause.times.first() is some(time) { reader.time = time }
    found.push((clause.shape.trim(), reader.agrees(clause)))
  }

  found
}

// Expects every clause to be true, and returns their shapes.
pub fn check_words(board: Board, move: Fact, subject: House, text: Str) -> List<Text> {
  found = verdicts(board, move, subject, text)
  untrue = found.filter(((_, is_true)) => not is_true).map(((shape, _)) => "{shape}, in: {text}")
  expect untrue == []
  found.map(((shape, _)) => shape)
}

// `agrees` takes these to give the only reasons. Writing more can add others, but leaves them true.
const exhaustive_shapes: List<Text> = [
  "The row and column of @ already have #",
  "You struck #",
  "you struck it",
  "the loop would close too soon",
]

// Whether words that were true of a board still are, now that more is written or struck on it.
pub fn is_still_true(board: Board, move: Fact, subject: House, text: Str) -> Bool {
  verdicts(board, move, subject, text)
    .all(((shape, is_true)) => is_true or exhaustive_shapes.has(shape))
}

// How many shapes `agrees` knows.
pub const clause_count = 53

fn Reader.agrees(edit self, clause: Clause) -> Bool {
  (route, heist) = (copy @sheet.route, copy @heist)
  (here, subject, there) = (@latest, @subject, clause.houses.last() else @latest)
  place = Place { time: @time, house: here }
  grades = clause.grades.first() else []
  is_wrong = not @move.is_true_of(heist)
  match clause.shape.trim() {
    "Something has gone astray" => if is_wrong {
      @sheet.facts().has(@move)
    } else {
      @sheet.strikes.has(@move)
    }
    "Look at @ on the % map" | "Look again at @ on the % map" =>
      here == subject and @move is :grade(spot, _) and spot == place
    "Look at @ on the street" | "Look again at @ on the street" => here == subject
      and @move.side() == :route
      and (@move.house() == here or (@move is :step(_, to) and to == here))
    "The maps have run dry for now" =>
      places(@sheet.street).all(blank => deduce_grade(@sheet, blank) is none)
    "The street has run dry for now" =>
      @sheet.street.houses().all(house => deduce_route(@sheet, house) is none)
    "@ isn't a # on the % map" => is_wrong and @move == :grade(place, grades[0])
    "He didn't go from @ to @" => is_wrong and @move == :step(here, there)
    "He didn't call at @" => is_wrong and @move == :visited(here)
    "He didn't skip @" => is_wrong and @move == :skipped(here)
    "You were too quick to strike # from @ on the % map" =>
      not is_wrong and @move == :grade(place, grades[0]) and @sheet.strikes.has(@move)
    "You were too quick to strike the step from @ to @" =>
      not is_wrong and @move == :step(here, there) and @sheet.strikes.has(@move)
    "He skipped @" | "and left its pot alone" | "he skipped it" => route.visit(here) == :skipped
    "He called at @" | "He called there" => route.visit(here) == :visited
    "He carried a pot from @ to @" => route.next(here) == there
    "adding one grade" | "He never doubles back" => true
    "@ ~ with a #" | "it ~ with a #" => grades == @pencil(place)
    "@ ~ with a # and @ ~ with a #" | "@ ~ with a # and ~ with a #" => grades == @pencil(place)
      and clause.grades[1] == @pencil(Place { time: clause.times[1], house: there })
    "so @ ~ with a #" | "so it ~ with a #" => grades.size == 1 and @move == :grade(place, grades[0])
    "The row and column of @ already have #" => {
      @ruled_out = grades
      @move is :grade(spot, _) and spot.house == here and grades == @in_line(spot)
    }
    "and he never takes a #" => @rules_out(grades, :before, @sheet.street.width + 1)
    "and he never leaves a #" => @rules_out(grades, :after, 1)
    "You struck #" => {
      :grade(spot, _) = @move else return false
      @ruled_out += grades
      grades == @fitting(spot).filter(grade => @sheet.strikes.has(:grade(spot, grade)))
    }
    "That leaves #" => @move is :grade(_, grade)
      and grades == [grade]
      and @scale().filter(other => not @ruled_out.has(other)) == grades
    "The pot changed" => not @could_move(here, here, 0)
    "so he called there" => @move == :visited(here)
    "So he skipped it" | "so he skipped it" => @move == :skipped(here)
    "which can't be improved" => @time == :before and @pencil(place) == [@sheet.street.width + 1]
    "and no polished pot is that poor" => @time == :after and @pencil(place) == [1]
    "The loop is closed without @" =>
      route.closed_loop(@sheet.street) is some(round) and not round.has(here)
    "The pot from @ has nowhere to go" | "No pot could have come to @" => here == subject
    "He could only reach and leave @ by way of @" => here == subject and here.is_beside(there)
    "and can only have gone on to @" => @move == :step(subject, here)
    "and can only have come from @" => @move == :step(here, subject)
    "Not to @" | "Not from @" => {
      @is_leaving = clause.shape.contains("to")
      (from, to) = @step()
      from.is_beside(to) and heist.next(from) != to
    }
    "he came from there" => @is_leaving and route.next(here) == subject
    "he went there next" => not @is_leaving and route.next(subject) == here
    "its pot came from elsewhere" =>
      @is_leaving and route.previous(here) is some(from) and from != subject
    "its pot went elsewhere" => not @is_leaving and route.next(here) is some(to) and to != subject
    "not a #" => {
      (from, to) = @step()
      (time, gain) = if @is_leaving { (Time.before, 1) } else { (Time.after, -1) }
      needed = @pencil(Place { time, house: subject }).map(grade => grade + gain)
      time != @time
        and not @could_move(from, to, 1)
        and grades == needed.filter(grade => @scale().has(grade))
    }
    "the loop would close too soon" => @closes_too_soon()
    "you struck it" => {
      (from, to) = @step()
      is_open = route.visit(here) != :skipped
        and route.next(from) is none
        and route.previous(to) is none
        and route.next(to) != from
        and @could_move(from, to, 1)
        and not @closes_too_soon()
      is_open and @sheet.strikes.has(:step(from, to))
    }
    else => false
  }
}

fn Reader.closes_too_soon(self) -> Bool {
  (from, to) = @step()
  trail = @sheet.route.trail(to)
  trail.last() == from
    and @sheet.street.houses()
      .any(house => @sheet.route.visit(house) == :visited and not trail.has(house))
}

// The step that's being ruled out.
fn Reader.step(self) -> (House, House) {
  if @is_leaving { (@subject, @latest) } else { (@latest, @subject) }
}

fn Reader.rules_out(edit self, grades: [Int], time: Time, extreme: Int) -> Bool {
  @ruled_out.push(extreme)
  grades == [extreme] and @move is :grade(place, _) and place.time == time
}

fn Reader.scale(self) -> List<Int> { List.filled_by(@sheet.street.width + 1, i => i + 1) }

fn Reader.in_line(self, place: Place) -> List<Int> {
  others = @sheet.street.houses().filter(house => house.is_in_line_with(place.house))
  @scale().filter(grade => others.any(house => @sheet.grade(Place { ..place, house }) == grade))
}

fn Reader.pencil(self, place: Place) -> List<Int> {
  if @sheet.grade(place) is some(grade) { return [grade] }
  @fitting(place).filter(grade => not @sheet.strikes.has(:grade(place, grade)))
}

// The pencil marks that a blank would have if nothing were struck.
fn Reader.fitting(self, place: Place) -> List<Int> {
  is_visited = @sheet.route.visit(place.house) == :visited
  extreme = if place.time == :before { @sheet.street.width + 1 } else { 1 }
  taken = @in_line(place)
  @scale().filter(grade => not taken.has(grade) and not (is_visited and grade == extreme))
}

fn Reader.could_move(self, from: House, to: House, gain: Int) -> Bool {
  left = @pencil(Place { time: :after, house: to })
  @pencil(Place { time: :before, house: from }).any(grade => left.has(grade + gain))
}
