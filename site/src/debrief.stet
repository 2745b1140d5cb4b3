// The morning after: her rare events beside the untouched night's, a table of them all, and how
// her decisions turned out.
import fields
import extra/data_table { DataTable, Query }
import ./clock { Tick, exact_time }
import ./hindsight
import ./mishap_table { MishapTable }
import ./navigation
import ./rare { Sighting, possible_fates }
import ./tally { Fate }
import ./worth_table { WorthTable }

data Row { at: Tick, species: Text, trigger: Text, mine: Fate, untouched: Fate, reason: Text }
Row is fields.Fields

live rows = hindsight.mine.filter_map(mine => {
  untouched = try hindsight.untouched.first_where(other => other.at == mine.at)
  some(Row {
    at: mine.at,
    species: mine.species.label,
    trigger: mine.species.trigger.label,
    mine: mine.fate,
    untouched: untouched.fate,
    reason: mine.reason(),
  })
})

pub view Debrief() {
  live saved = @rows.count(row => row.mine == :recorded and row.untouched != :recorded)
  live given_up = @rows.count(row => row.mine != :recorded and row.untouched == :recorded)

  <section id="debrief" class="panel" tabindex="-1">
    <header><h2>"Debrief: what a real shift never shows"</h2></header>
    <p class="summary">
      "Your choices saved {@saved.with_noun("rare event", "rare events")} that would have been lost, "
      "and gave up {@given_up} that would have been recorded."
    </p>
    <Outcome label="Your run" sightings={hindsight.mine}/>
    <Outcome label="Left untouched" sightings={hindsight.untouched}/>
    <div id="events"><Events/></div>
    <h3 class="topic">"Each mishap"</h3>
    <MishapTable/>
    <h3 class="topic">"What each change was worth"</h3>
    <WorthTable/>
  </section>
}

view Outcome(label: Str, sightings: [Sighting]) {
  <div class="outcome">
    <h3>{label}</h3>
    <div class="parts">
      for fate in possible_fates {
        count = sightings.count(sighting => sighting.fate == fate)
        if count > 0 {
          <span class="tint-{fate.name}" style.flex-grow="{count}">"{count} {fate.name}"</span>
        }
      }
    </div>
  </div>
}

view Events() {
  // It has pages and doesn't scroll, since a browser may hide the scrollbar.
  var query = Query { page_size: 10 }
  live columns = [
    data_table.column("at", "Time", searchable: false),
    data_table.column("species", "Event", filter: true),
    data_table.column("trigger", "Trigger"),
    data_table.column("mine", "Your run", filter: true),
    data_table.column("untouched", "Untouched"),
    data_table.column("reason", "Why", sortable: false),
  ]
  live table = data_table.table(
    @rows,
    row => "{row.at}",
    @columns,
    @query,
    default_sort: "at",
    on.query: @query = value,
  )

  <DataTable table={@table} label="Rare events">
    view cell(row, field) {
      match field {
        "at" => <button
          class="link row-link"
          aria-label="Jump to {exact_time(row.at)}"
          on.click={navigation.leave_debrief_for_event(row.at)}
        >
          {exact_time(row.at)}
        </button>
        "mine" => <span class="fate tint-{row.mine.name}">{row.mine.label}</span>
        "untouched" => <span class="muted">{row.untouched.label}</span>
        "reason" => <span class="reason">{row.reason}</span>
        else => "{@table.cell_text(row, field)}"
      }
    }
  </DataTable>
}
