// The replay that follows a solved case.
import ./choreography { call_at }
import ./game
import ./night { call_count, house_of_call }
import ./sheet { Place }

const seconds_per_call = 1.5

pub var time = 0.0
pub var is_playing = false

pub live heist = game.board.puzzle.heist
pub live call = call_at(@heist, @time)
pub live is_over = @call == call_count(@heist)

task begin_when_solved {
  restart on game.is_solved, @heist

  @time = 0.0
  @is_playing = game.is_solved and not Window.matches_media("(prefers-reduced-motion: reduce)")
}

task advance {
  run while @is_playing

  var last_frame = await Window.next_frame()
  while not @is_over {
    now = await Window.next_frame()

    // A hidden tab gets no frames, so a long gap counts as a short one.
    @time += min(now - last_frame, 100.0) / 1000.0 / seconds_per_call
    last_frame = now
  }

  @is_playing = false
}

pub fn play_or_pause() {
  if @is_over { @time = 0.0 }
  @is_playing = not @is_playing
}

pub fn seek(calls: Int) {
  @is_playing = false
  @time = F64(calls)
}

// Whether he's now taking the pot at this place on the Before map, or leaving the one on the After.
pub fn is_handling(place: Place) -> Bool {
  if not game.is_solved or @is_over or place.house != house_of_call(@heist, @call) { return false }
  if place.time == :before { @call < @heist.round.size } else { @call > 0 }
}
