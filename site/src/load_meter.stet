// A bar of what each trigger sends to the readout, against what the readout can write.
import ./load
import ./playback
import ./shift

// The bar is this many events a minute wide, unless the demand is more than that.
const usual_width = 160

pub view LoadMeter() {
  live current = load.at(shift.night, shift.plan, playback.now)
  live width = F64(max(usual_width, @current.demand))

  <section id="load" class="panel strain-{@current.strain().name}">
    <header>
      <h2>"Readout load"</h2>
      <p class="figure"><b>"{@current.demand}"</b>" of {@current.capacity}/min"</p>
    </header>
    <div class="bar" aria-hidden="true">
      for share in @current.shares {
        <span
          class="share tint-{share.trigger.name}"
          style.width="{(100.0 * share.rate / @width).round_to(1)}%"
        ></span>
      }
      <span
        class="limit"
        style.left="{(100.0 * F64(@current.capacity) / @width).round_to(1)}%"
      ></span>
    </div>
    <p class="advice">{@current.strain().advice}</p>
  </section>
}
