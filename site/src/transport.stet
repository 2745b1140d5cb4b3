// The clock, and the buttons that move it.
import icons { Icon }
import ./clock { exact_time, night_ticks }
import ./playback { Speed, skip_minutes }

pub view Transport() {
  <section class="panel transport" aria-label="Playback">
    <div class="controls">
      <p id="clock" role="timer" data-tick={playback.now}>{exact_time(playback.now)}</p>
      <Jump label="Back to 22:00" disabled={playback.now == 0} on.click={playback.move_and_save(0)}>
        <Icon name={icons.skip_back}/>
      </Jump>
      <Jump
        label="Rewind {skip_minutes} minutes"
        disabled={playback.now == 0}
        on.click={playback.rewind()}
      >
        <Icon name={icons.rewind}/>
      </Jump>
      <button id="play" class="primary" disabled={playback.is_over} on.click={playback.toggle()}>
        <Icon name={if playback.is_playing { icons.pause } else { icons.play }}/>
        if playback.is_playing { "Pause" } else { "Play" }
      </button>
      <Jump
        label="Run to the end of the shift"
        disabled={playback.is_over}
        on.click={playback.move_and_save(night_ticks)}
      >
        <Icon name={icons.skip_forward}/>
      </Jump>
    </div>
    <div class="choices" role="group" aria-label="Speed">
      for speed in Speed.all {
        <button
          class="plain"
          aria-pressed={speed == playback.speed}
          on.click={playback.set_speed(speed)}
        >
          {speed.label}
        </button>
      }
    </div>
  </section>
}

view Jump(label: Str, children: view(), ...button) {
  <button class="ghost icon" aria-label={label} data-tip={label} ...>children()</button>
}
