// A puzzle in play, and the moves that a player can make on it.
import ./heist { Heist }
import ./puzzle { Puzzle, is_same_night }
import ./sheet { Fact, Place, Sheet, sheets_are_equal }
import ./street { House }

pub type Move = write(fact: Fact) | rub_out(fact: Fact) | strike(fact: Fact) | lift(fact: Fact)

pub type Board { pub readonly puzzle: Puzzle, pub readonly sheet: Sheet }
  claim @sheet.street == @puzzle.heist.street
  // Nothing is written beyond the end of the street.
  claim every house: House {
    if not @sheet.street.has(house) {
      @sheet.before.at(house) is none
        and @sheet.after.at(house) is none
        and @sheet.route.visit(house) == :unknown
    }
  }
  // No grade is off the street's scale.
  claim every place: Place {
    if @sheet.grade(place) is some(grade) { grade <= @sheet.street.top_grade() }
  }
  // No move can change a clue.
  claim every house: House {
    (if @puzzle.clues.before.at(house) is some(clue) { @sheet.before.at(house) == clue })
      and (if @puzzle.clues.after.at(house) is some(clue) { @sheet.after.at(house) == clue })
  }
  // Nothing is ever both written and struck.
  claim every fact: Fact { not (@sheet.has(fact) and @sheet.is_struck(fact)) }
  claim every fact: Fact {
    if @sheet.is_struck(fact) { is_strikable(@puzzle.clues, fact) }
  }

// Only a grade that a blank could be given, or a step along one of the street's lanes.
spec fn is_strikable(clues: Sheet, fact: Fact) -> Bool {
  street = clues.street
  match fact {
    :grade(place, grade) =>
      street.has(place.house) and grade <= street.top_grade() and clues.grade(place) is none
    :step(from, to) => street.has(from) and street.has(to) and from.is_beside(to)
    :visited(_) | :skipped(_) => false
  }
}

pub fn Board.new(take puzzle: Puzzle) -> Board { Board { sheet: puzzle.clues, puzzle } }

pub fn Board.is_clue(self, place: Place) -> Bool { @puzzle.clues.grade(place) is not none }

// A move that isn't allowed does nothing.
pub fn Board.play(edit self, move: Move) {
  claim identical(@puzzle, old @puzzle)
  claim match move {
    :write(fact) => if (old self).allows(fact) {
      @sheet.has(fact)
    } else {
      identical(self, old self)
    }
    :rub_out(fact) => if (old self).allows(fact) {
      not @sheet.has(fact)
    } else {
      identical(self, old self)
    }
    :strike(fact) => if (old self).can_strike(fact) {
      @sheet.is_struck(fact)
    } else {
      identical(self, old self)
    }
    :lift(fact) => if (old self).can_strike(fact) {
      not @sheet.is_struck(fact)
    } else {
      identical(self, old self)
    }
  }

  // Nothing appears that wasn't asked for.
  claim every fact: Fact {
    if @sheet.has(fact) { (old @sheet).has(fact) or move == :write(fact) }
  }

  // Writing a fact loses only what's at odds with it.
  claim if move is :write(fact) {
    every other: Fact {
      if (old @sheet).has(other) and not fact.clashes_with(other) { @sheet.has(other) }
    }
  }

  // Rubbing out takes nothing else.
  claim if move is :rub_out(fact) {
    every other: Fact {
      if (old @sheet).has(other) and other != fact { @sheet.has(other) }
    }
  }

  // Striking never changes a pot, an arrow or a house's mark.
  claim if move is :strike(_) | :lift(_) {
    identical(@sheet, Sheet { ..old @sheet, strikes: @sheet.strikes })
  }

  // A strike only comes by striking it, and only goes by lifting it or writing that very fact.
  claim every fact: Fact {
    if (old @sheet).is_struck(fact) {
      @sheet.is_struck(fact) or move == :lift(fact) or move == :write(fact)
    } else {
      not @sheet.is_struck(fact) or move == :strike(fact)
    }
  }

  match move {
    :write(fact) => if @allows(fact) { @sheet.write(fact) }
    :rub_out(fact) => if @allows(fact) { @sheet.rub_out(fact) }
    :strike(fact) => if @can_strike(fact) { @sheet.strikes.add(fact) }
    :lift(fact) => if @can_strike(fact) { @sheet.strikes.swap_remove(fact) }
  }
}

pub fn Board.allows(self, fact: Fact) -> Bool {
  // A player can write anything that's true, and rub out anything that they've written.
  claim if @sheet.street.has(fact.house())
      and (fact.is_true_of(@puzzle.heist) or @sheet.has(fact)) {
    result or @puzzle.clues.has(fact)
  }

  street = @sheet.street
  match fact {
    :grade(place, grade) =>
      street.has(place.house) and grade <= street.top_grade() and not @is_clue(place)
    :step(from, to) => street.has(from) and street.has(to) and from.is_beside(to)
    :visited(house) | :skipped(house) => street.has(house)
  }
}

// Whether this can be struck, or have its strike lifted, as the board stands.
pub fn Board.can_strike(self, fact: Fact) -> Bool {
  claim result
    == (is_strikable(@puzzle.clues, fact)
      and not @sheet.has(fact)
      and not (fact is :grade(place, _) and @sheet.grade(place) is not none))

  @allows(fact) and match fact {
    :grade(place, _) => @sheet.grade(place) is none
    :step(from, to) => @sheet.route.next(from) != to
    :visited(_) | :skipped(_) => false
  }
}

// Striking the same thing again lifts the strike.
pub fn Board.strike_move(self, fact: Fact) -> Move {
  if @sheet.is_struck(fact) { :lift(fact) } else { :strike(fact) }
}

// What the player has written.
pub fn Board.entries(self) -> List<Fact> {
  claim @is_listed_by(result)

  @sheet.facts().filter(fact => @allows(fact))
}

spec fn Board.is_listed_by(self, entries: [Fact]) -> Bool {
  every fact: Fact { entries.has(fact) == (@sheet.has(fact) and @allows(fact)) }
}

pub spec fn Board.is_saved_as(self, entries: [Fact], strikes: [Fact]) -> Bool {
  @is_listed_by(entries) and every fact: Fact { strikes.has(fact) == @sheet.is_struck(fact) }
}

// These are played as moves, so even damaged ones can't make a board that's not allowed.
pub fn Board.restore(puzzle: Puzzle, entries: [Fact], strikes: [Fact] = []) -> Board {
  // A board's entries and strikes bring all of it back.
  claim every saved: Board {
    if saved.puzzle == puzzle and saved.is_saved_as(entries, strikes) { result == saved }
  }

  // The strikes go first, since a plot can't be struck once it has a pot.
  var board = Board(puzzle)
  for at, strike in strikes {
    invariant identical(board.sheet, Sheet { ..puzzle.clues, strikes: board.sheet.strikes })
    invariant every fact: Fact {
      board.sheet.is_struck(fact) == (strikes[..at].has(fact) and is_strikable(puzzle.clues, fact))
    }

    board.play(:strike(strike))
  }

  for at, entry in entries {
    invariant every saved: Board {
      if saved.puzzle == puzzle and saved.is_saved_as(entries, strikes) {
        every fact: Fact {
          board.sheet.has(fact) == (puzzle.clues.has(fact) or entries[..at].has(fact))
            and board.sheet.is_struck(fact) == strikes.has(fact)
        }
      }
    }

    board.play(:write(entry))
  }

  prove every saved: Board {
    if saved.puzzle == puzzle and saved.is_saved_as(entries, strikes) { board.sheet == saved.sheet }
  } by {
    sheets_are_equal(board.sheet, saved.sheet)
  }

  board
}

pub fn Board.first_mistake(self) -> Fact? {
  claim if result is some(fact) {
    @sheet.has(fact) and not fact.is_true_of(@puzzle.heist)
  } else {
    @sheet.fits_as_written(@puzzle.heist)
  }

  houses = @sheet.street.houses()
  house = houses.first_where(house => @sheet.mistake_at(house, @puzzle.heist) is not none)
    else return none
  @sheet.mistake_at(house, @puzzle.heist)
}

pub fn Board.first_wrong_strike(self) -> Fact? {
  claim if result is some(fact) {
    @sheet.is_struck(fact) and fact.is_true_of(@puzzle.heist)
  } else {
    @sheet.has_no_wrong_strike(@puzzle.heist)
  }

  @sheet.street.houses().filter_map(house => @sheet.wrong_strike_at(house, @puzzle.heist)).first()
}

// The board as it would be with each wrong pot, arrow and mark rubbed out, and each wrong strike
// lifted.
pub fn Board.without_mistakes(self) -> Board {
  claim identical(result.puzzle, @puzzle) and result.sheet.fits(@puzzle.heist)
  claim if @sheet.fits(@puzzle.heist) { identical(result, self) }
  claim result.keeps_what_is_right_of(self)
  claim every heist: Heist {
    if @sheet.fits(heist) { result.sheet.fits(heist) }
  }

  var board = self
  while board.first_mistake() is some(mistake) {
    invariant board.keeps_what_is_right_of(self)
    invariant every heist: Heist {
      if @sheet.fits(heist) { board.sheet.fits(heist) }
    }

    board.play(:rub_out(mistake))
  }

  while board.first_wrong_strike() is some(mistake) {
    invariant board.keeps_what_is_right_of(self) and board.sheet.fits_as_written(@puzzle.heist)
    invariant every heist: Heist {
      if @sheet.fits(heist) { board.sheet.fits(heist) }
    }

    board.play(:lift(mistake))
  }

  board
}

// All that's right on the other board is on this one, and nothing has been added.
spec fn Board.keeps_what_is_right_of(self, other: Board) -> Bool {
  every fact: Fact {
    if fact.is_true_of(other.puzzle.heist) {
      @sheet.has(fact) == other.sheet.has(fact)
        and (other.sheet.is_struck(fact) or not @sheet.is_struck(fact))
    } else {
      @sheet.is_struck(fact) == other.sheet.is_struck(fact)
        and (other.sheet.has(fact) or not @sheet.has(fact))
    }
  }
}

// A board is solved exactly when what's written on it is a heist that keeps the rules. Such a heist
// agrees with the clues, and only one does, so it's enough to compare with that one.
pub fn Board.is_solved(self) -> Bool {
  claim result == any heist: Heist { heist.street == @sheet.street and @sheet.tells(heist) }

  @sheet.tells(@puzzle.heist)
}
