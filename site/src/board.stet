// A puzzle in play, and the moves that a player can make on it.
import ./heist { Heist }
import ./puzzle { Puzzle, is_same_night }
import ./sheet { Fact, Place, Sheet }
import ./street { House }

pub type Move = write(fact: Fact) | rub_out(fact: Fact)

pub type Board { pub readonly puzzle: Puzzle, pub readonly sheet: Sheet }
  claim @sheet.street == @puzzle.heist.street
  // Nothing is written beyond the end of the street.
  claim every house: House {
    if not @sheet.street.has(house) {
      @sheet.before.at(house) is none
        and @sheet.after.at(house) is none
        and @sheet.route.visit(house) == :unknown
    }
  }
  // No move can change a clue.
  claim every house: House {
    (if @puzzle.clues.before.at(house) is some(clue) { @sheet.before.at(house) == clue })
      and (if @puzzle.clues.after.at(house) is some(clue) { @sheet.after.at(house) == clue })
  }

pub fn Board.new(take puzzle: Puzzle) -> Board { Board { sheet: puzzle.clues, puzzle } }

pub fn Board.is_clue(self, place: Place) -> Bool { @puzzle.clues.grade(place) is not none }

// A move that isn't allowed does nothing.
pub fn Board.play(edit self, move: Move) {
  match move {
    :write(fact) => if @allows(fact) { @sheet.write(fact) }
    :rub_out(fact) => if @allows(fact) { @sheet.rub_out(fact) }
  }
}

fn Board.allows(self, fact: Fact) -> Bool {
  street = @sheet.street
  match fact {
    :grade(place, grade) =>
      street.has(place.house) and grade <= street.top_grade() and not @is_clue(place)
    :step(from, to) => street.has(from) and street.has(to) and from.is_beside(to)
    :visited(house) | :skipped(house) => street.has(house)
  }
}

// What the player has written. Writing it on a new board brings this one back.
pub fn Board.entries(self) -> List<Fact> { @sheet.facts().filter(fact => @allows(fact)) }

pub fn Board.first_mistake(self) -> Fact? {
  claim if result is some(fact) {
    not fact.is_true_of(@puzzle.heist)
  } else {
    @sheet.fits(@puzzle.heist)
  }

  houses = @sheet.street.houses()
  house = houses.first_where(house => @sheet.mistake_at(house, @puzzle.heist) is not none)
    else return none
  @sheet.mistake_at(house, @puzzle.heist)
}

// A board is solved exactly when what's written on it is a heist that keeps the rules. Such a heist
// agrees with the clues, and only one does, so it's enough to compare with that one.
pub fn Board.is_solved(self) -> Bool {
  claim result == any heist: Heist { heist.street == @sheet.street and @sheet.tells(heist) }

  @sheet.tells(@puzzle.heist)
}
