// A shelf with a pot of each grade, which is both the keypad and the key to the colors.
import icons { Icon }
import ../deduction { is_in_line }
import ../game
import ./teapot { TeapotIcon, grade_name }

pub view Shelf() {
  <div class="shelf" class.striking={game.is_striking} role="group" aria-label="Grades">
    for grade in game.sheet.street.grades() {
      <button
        class="plain"
        class.taken={
          game.can_grade and game.selected is some(place) and is_in_line(game.sheet, place, grade)
        }
        aria-label="Grade {grade}"
        disabled={not game.can_grade}
        on.click={game.enter_grade(grade)}
      >
        <span class="ware"><TeapotIcon grade={grade}/></span>
        <small>{grade_name(grade)}</small>
      </button>
    }
    <button
      class="plain"
      aria-label="Rub out"
      disabled={not game.can_grade}
      on.click={game.rub_out_grade()}
    >
      <span class="ware eraser"><Icon name={icons.eraser}/></span>
      <small>"Rub out"</small>
    </button>
  </div>
}
