// The player's record of their cases, which is kept in the browser.
import json { Json }
import ./board { Board }
import ./puzzle { Puzzle }
import ./setter { Level }
import ./sheet { Fact, answer_facts }

pub type CaseNumber = Int where 1 <= it <= 999_999_999

pub data Case is Json { level: Level = :mews, number: CaseNumber = 1 }

pub fn Case.link(self) -> Href { "?street={@level.name}&case={@number}" }

// Reads the two parts of a link.
pub fn Case.parse(level: Str, number: Str) -> Case? {
  Case { level: try Level.from_name(level), number: try CaseNumber.of(try number.to_int()) }
}

pub fn Case.plus(self, count: Int) -> Case? {
  Case { ..self, number: try CaseNumber.of(@number + count) }
}

pub data Casebook is Json {
  latest: Case = Case {},
  solved: List<Case> = [],
  // A solved case has no entries here, unless it's being played again.
  unfinished: Map<Case, List<Fact>> = Map(),
  // What's struck out in each unfinished case.
  strikes: Map<Case, List<Fact>> = Map(),
}

pub fn Casebook.record(edit self, case: Case, board: Board) {
  claim if board.is_solved() {
    @solved.has(case) and not @unfinished.has(case)
  } else {
    @has_work(case, board) and @solved == old @solved
  }

  // Nothing that's been solved is forgotten, and no other case is touched.
  claim every other in old @solved { @solved.has(other) }
  claim every other: Case {
    if other != case {
      @unfinished.get(other) == (old @unfinished).get(other)
        and @strikes.get(other) == (old @strikes).get(other)
        and @solved.has(other) == (old @solved).has(other)
    }
  }

  if board.is_solved() {
    if not @solved.has(case) { @solved.push(case) }
    _ = @unfinished.swap_remove(case)
    _ = @strikes.swap_remove(case)
  } else {
    @unfinished[case] = board.entries()
    @strikes[case] = board.sheet.strikes.keys()
  }
}

pub fn Casebook.board_for(self, case: Case, take puzzle: Puzzle) -> Board {
  // Unfinished work comes back just as it was left.
  claim every board: Board {
    if board.puzzle == puzzle and @has_work(case, board) { result == board }
  }

  // A case that hasn't been played gives nothing away.
  claim if not @unfinished.has(case) and not @solved.has(case) {
    result.puzzle == puzzle and result.sheet == puzzle.clues
  }

  if @unfinished.get(case) is some(entries) {
    return Board.restore(puzzle, entries, strikes: @strikes.get(case) else [])
  }

  if @solved.has(case) { Board.restore(puzzle, answer_facts(puzzle.heist)) } else { Board(puzzle) }
}

spec fn Casebook.has_work(self, case: Case, board: Board) -> Bool {
  @unfinished.get(case) is some(entries) and board.is_saved_as(entries, @strikes.get(case) else [])
}

pub fn Casebook.first_unsolved(self, from: Case) -> Case {
  var case = from
  while @solved.has(case) { case = case.plus(1) else break }

  case
}
