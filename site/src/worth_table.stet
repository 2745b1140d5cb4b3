// The debrief's table of her changes, and what each was worth.
import fields
import extra/data_table { Query }
import ./clock { Tick, exact_time }
import ./hindsight
import ./navigation
import ./plan { Change }
import ./shift
import ./wording { tenths }
import ./worth { Figures, most_gained, most_lost }

// A row has no figures of its own, so the table stays as it is while they fill in.
data Row { position: Int, at: Tick, change: Text }
Row is fields.Fields

live rows = List.filled_by(shift.plan.changes.size, position => {
  change = shift.plan.changes[position]
  Row { position, at: change.at, change: describe(change) }
})

fn describe(change: Change) -> Text {
  "{change.trigger.label} 1 in {change.prescale} at {exact_time(change.at)}"
}

table Measure  | label: Str              | is_in_tenths: Bool {
  physics_kept | "Physics kept (points)" | true
  dead_time    | "Dead time (min)"       | true
  calibration  | "Soft events"           | false
  rare         | "Rare events recorded"  | false
}

fn Measure.amount(self, worth: Figures) -> Int {
  match self {
    :physics_kept => worth.score.physics_kept
    :dead_time => worth.score.dead_time
    :calibration => worth.score.calibration
    :rare => worth.rare
  }
}

pub view WorthTable() {
  <div id="worths">
    if @rows.is_empty() {
      <p>"You made no changes. Rewind and set a prescale to see what it's worth."</p>
    } else {
      <p>
        "Each figure is the one shown at 06:00 now, minus the one that would be shown with only "
        "that change taken back, so they don't add up. Less dead time is a gain. "
        "Click a change to jump to it."
      </p>
      <Extremes/>
      <Changes/>
    }
  </div>
}

view Extremes() {
  <ul class="extremes">
    if hindsight.worths.size < @rows.size {
      <li>"Working out change {hindsight.worths.size + 1} of {@rows.size}…"</li>
    } else {
      if most_gained(hindsight.worths) is some(best) and @rows.get(best) is some(row) {
        <li>"Gained the most physics: " <b class="gain">{row.change}</b></li>
      }
      if most_lost(hindsight.worths) is some(worst) and @rows.get(worst) is some(row) {
        <li>"Cost the most physics: " <b class="loss">{row.change}</b></li>
      }
    }
  </ul>
}

// A longer list has pages and doesn't scroll, since a browser may hide the scrollbar.
const usual_page_size = 10

view Changes() {
  var query = Query { page_size: usual_page_size }
  live columns = [data_table.column("change", "Change", sortable: false)]
    + Measure.all.map(it => data_table.column(it.name, it.label, numeric: true, has_data: false))
  live table =
    data_table.table(@rows, row => "{row.position}", @columns, @query, on.query: @query = value)

  <data_table.Table table={@table} label="What each change was worth">
    view cell(row, field) {
      if Measure.from_name(field) is some(measure) {
        <Amount measure={measure} position={row.position}/>
      } else {
        <button class="link row-link" on.click={navigation.leave_debrief_for_moment(row.at)}>
          {row.change}
        </button>
      }
    }
  </data_table.Table>
  if @rows.size > usual_page_size { <data_table.Footer table={@table}/> }
}

view Amount(measure: Measure, position: Int) {
  live amount = hindsight.worths.get(position).map(worth => measure.amount(worth))

  if @amount is some(amount) {
    digits = if measure.is_in_tenths { tenths(amount) } else { amount.with_commas() }
    is_gain = if measure == :dead_time { amount < 0 } else { amount > 0 }
    is_loss = amount != 0 and not is_gain
    <span class="amount" class.gain={is_gain} class.loss={is_loss}>
      if amount > 0 { "+{digits} " } else { "{digits.replace("-", "−")} " }
      <small>
        if is_gain { "gain" } else if is_loss { "loss" }
      </small>
    </span>
  } else {
    <span class="amount">"… " <small></small></span>
  }
}
