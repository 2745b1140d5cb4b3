// The debrief's table of the night's mishaps.
import fields
import extra/data_table
import ./aftermath { Lapse }
import ./clock { Tick, exact_time, hour_and_minute, ticks_per_minute }
import ./hindsight
import ./mishaps { Fault }
import ./navigation
import ./wording { tenths }

data Row { start: Tick, name: Text, span: Text, dead: Text, untouched: Text, left_on: List<Text> }
Row is fields.Fields

live rows = hindsight.reports.map(report => Row {
  start: report.mishap.start(),
  name: name_of(report.mishap.fault),
  span: "{hour_and_minute(report.mishap.start())} to {hour_and_minute(report.mishap.all_clear())}",
  dead: "{tenths(report.dead)} min",
  untouched: "{tenths(report.untouched_dead)} min",
  left_on: report.lapses.map(describe),
})

fn name_of(fault: Fault) -> Text {
  match fault {
    :noisy_channel(trigger) => "Noisy channel ({trigger.label})"
    :lost_link => "Lost link"
    :beam_halo(trigger) => "Beam halo ({trigger.label})"
  }
}

fn describe(lapse: Lapse) -> Text {
  until = lapse.stretch.until
  time = if until % ticks_per_minute == 0 { hour_and_minute(until) } else { exact_time(until) }
  skipped = lapse.rare_skipped.with_noun("rare event", "rare events")
  "{lapse.stretch.trigger.label} until {time}, skipping {skipped}"
}

pub view MishapTable() {
  live columns = [
    data_table.column("name", "Mishap", sortable: false),
    data_table.column("span", "Start to all-clear", sortable: false),
    data_table.column("dead", "Your dead time", sortable: false, numeric: true),
    data_table.column("untouched", "Untouched", sortable: false, numeric: true),
    data_table.column("lapses", "Left on", cell_class: "wrap", has_data: false),
  ]
  live table = data_table.table(@rows, row => "{row.start}", @columns)

  <div id="mishaps">
    <data_table.Table table={@table} label="Mishaps">
      view cell(row, field) {
        match field {
          "name" => <button
            class="link row-link"
            on.click={navigation.leave_debrief_for_moment(row.start)}
          >
            {row.name}
          </button>
          "lapses" => <Lapses lines={row.left_on}/>
          else => "{@table.cell_text(row, field)}"
        }
      }
    </data_table.Table>
  </div>
}

view Lapses(lines: [Text]) {
  if lines.is_empty() { "Nothing" }
  for line in lines { <div class="lapse">{line}</div> }
}
