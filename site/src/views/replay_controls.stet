import icons { Icon }
import ../night { call_count, caption }
import ../replay

pub view ReplayControls() {
  live label = if replay.is_playing {
    "Pause"
  } else if replay.is_over {
    "Watch again"
  } else {
    "Play"
  }

  live icon = if replay.is_playing {
    icons.pause
  } else if replay.is_over {
    icons.repeat
  } else {
    icons.play
  }

  <div class="replay">
    <p class="caption">{caption(replay.heist, replay.call)}</p>
    <button class="icon primary" aria-label={@label} on.click={replay.play_or_pause()}>
      <Icon name={@icon}/>
    </button>
    <input
      type="range"
      aria-label="Calls made"
      min="0"
      max={call_count(replay.heist)}
      value={Int(replay.call)}
      on.input={replay.seek(value)}
    />
  </div>
}
