import fields
import extra/data_table { column }
import ./call_list { attempts_out }
import ./roster { Half }
import ./running_order { Entry }
import ./timetable { Timetable }
import ./wording { duration, exact_time_of_day }

// A table with no pages has wide, fixed columns. So this has one, which any running order fits on.
const one_page = data_table.Query { page_size: 500 }

data Row { time: Text, name: Text, kilos: Int, plates: Int, wait: Text, out: Text }
Row is fields.Fields

fn Row.new(entry: Entry, out: Int?) -> Row {
  Row {
    time: exact_time_of_day(entry.time),
    name: entry.name,
    kilos: entry.kilos,
    plates: entry.plates,
    wait: if entry.wait == 0 { "–" } else { duration(entry.wait) },
    out: if out is some(count) { "{count}" } else { "–" },
  }
}

// The columns don't sort, since a running order only makes sense in order of time.
pub view LiftTable(
  times: Timetable,
  half: Half,
  entries: List<Entry>,
  label: Str,
  shows_names: Bool,
) {
  live columns = [
    column("time", "Time", sortable: false),
    column("name", "Lifter", sortable: false, hidden: not shows_names),
    column("kilos", "Kg", sortable: false, numeric: true),
    column("plates", "Plates moved", sortable: false, numeric: true),
    column("wait", "Wait after", sortable: false, numeric: true),
    column("out", "Out", sortable: false, numeric: true),
  ]
  live rows = entries.map(entry => Row(entry, attempts_out(times, half, entry.lifter, entry.time)))
  live table = data_table.table(@rows, row => row.time, @columns, one_page)

  if not entries.is_empty() {
    <data_table.Table table={@table} label={label} cards={false} class="lift-table"/>
  }
}
