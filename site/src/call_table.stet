import fields
import icons { Icon }
import extra/data_table { column }
import ./call_list { Line }
import ./desk
import ./dialogs
import ./roster { max_lifters }
import ./stage { attempts_each }
import ./wording { brief_time_of_day }

const one_page = data_table.Query { page_size: max_lifters * attempts_each }

data Row {
  time: Text,
  name: Text,
  platform: Int,
  number: Int,
  kilos: Int,
  out: Text,
  lifter: Int,
  is_next: Bool,
}

Row is fields.Fields

fn row_of(line: Line) -> Row {
  Row {
    time: brief_time_of_day(line.time),
    name: desk.plan.lifter(line.lifter).name,
    platform: desk.plan.places[line.lifter].platform + 1,
    number: line.number,
    kilos: line.kilos,
    out: if line.number == 1 { "{line.out}" } else { "" },
    lifter: line.lifter,
    is_next: line.is_next,
  }
}

pub view CallTable(lines: List<Line>) {
  live columns = [
    column("time", "Time", sortable: false),
    column("name", "Lifter", sortable: false),
    column("platform", "Platform", sortable: false, numeric: true),
    column("number", "Attempt", sortable: false, numeric: true),
    column("kilos", "Kg", sortable: false, numeric: true),
    column("out", "Out", sortable: false, numeric: true),
  ]
  live rows = lines.map(line => row_of(line))
  live table = data_table.table(@rows, row => "{row.number} {row.name}", @columns, one_page)

  <data_table.Table table={@table} label="The attempts to come" cards={false} class="call-table">
    view cell(row, field) {
      if field == "kilos" and row.is_next {
        <button
          class="small"
          aria-label="Change {row.name}’s next weight"
          on.click={dialogs.open(:weight(row.lifter))}
        >
          <Icon name={icons.pencil}/>"{row.kilos}"
        </button>
      } else {
        {@table.cell_text(row, field)}
      }
    }
  </data_table.Table>
}
