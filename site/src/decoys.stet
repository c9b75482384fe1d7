// Counting the solver's turns only shows that its own deductions have to alternate. A decoy shows
// that nobody can finish a side by itself, since it's a wrong answer which that side can't rule
// out.
import ./heist { Heist, Time, stop_after }
import ./rounds { variations }
import ./sheet { Place, Sheet }
import ./street { Grade, House }

pub fn needs_both_sides(heist: Heist, clues: Sheet) -> Bool {
  has_decoy_map(heist, clues, :before)
    and has_decoy_map(heist, clues, :after)
    and variations(heist.street, heist.round).any(round => suits_clues(round, clues))
}

// Whether some blank could take a second grade, even with the rest of its map filled in.
fn has_decoy_map(heist: Heist, clues: Sheet, time: Time) -> Bool {
  houses = heist.street.houses()
  houses.any(blank => {
    in_line =
      houses.filter(house => house.is_in_line_with(blank)).map(house => heist.grade(time, house))
    clues.grade(Place { time, house: blank }) is none
      and heist.street.grades().count(grade => not in_line.has(grade)) > 1
  })
}

// Whether the clues allow this round, to someone who ignores the maps' rule against repeats.
fn suits_clues(round: [House], clues: Sheet) -> Bool {
  clues.street.houses().all(house => match round.find(house) {
    some(stop) => could_gain(clues, house, round[stop_after(stop, round.size)], 1)
    none => could_gain(clues, house, house, 0)
  })
}

fn could_gain(clues: Sheet, from: House, to: House, gain: Int) -> Bool {
  clues.street.grades().any(grade => {
    grade + gain <= clues.street.top_grade()
      and allows(clues.before.at(from), grade)
      and allows(clues.after.at(to), grade + gain)
  })
}

fn allows(clue: Grade?, grade: Int) -> Bool { clue is none or clue == grade }
