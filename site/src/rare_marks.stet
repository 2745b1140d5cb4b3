// The rare events on the time axis, in a row for each fate.
import icons { Icon }
import ./clock { exact_time }
import ./hindsight
import ./navigation
import ./rare { possible_fates }
import ./shift
import ./story
import ./trace { across }

pub view RareKey() {
  <ul>
    for fate in possible_fates {
      <li class="tint-{fate.name}">
        if shift.is_revealed { "{hindsight.mine.count(it => it.fate == fate)}" } else { "?" }
        " {fate.name}"
      </li>
    }
  </ul>
}

pub view RareMarks() {
  if not shift.is_revealed {
    <p class="sealed">
      <Icon name={icons.lock}/>"Hidden until 06:00. On a real shift, you'd never find out."
    </p>
  }
  for sighting in hindsight.mine {
    label = "{sighting.species.label} at {exact_time(sighting.at)}, {sighting.fate.name}"
    <button
      class="plain mark tint-{sighting.fate.name}"
      style.left="{across(sighting.at)}%"
      aria-label={label}
      aria-pressed={story.sighting?.at == sighting.at}
      data-tip={label}
      on.click={navigation.go_to_event(sighting.at)}
    ></button>
  }
}
