// Keeps what the player is looking at where they can see it.
import page { Rect }
import ./pen

// The page and its controls keep their sizes while the street is pressed. A page that got shorter
// would scroll or lose its scroll bar, and on a phone the controls are above the street. Any of
// those would move the street under the pointer, which would then cross the wrong houses.
pub var held_page: Rect? = none
pub var held_controls: Rect? = none

task hold_still {
  restart on pen.is_down

  @held_page = if pen.is_down { page.rect(".page") } else { none }
  @held_controls = if pen.is_down { page.rect(".controls") } else { none }
}
