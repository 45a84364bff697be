import fields
import extra/data_table { column }
import ./roster { Lifter, Roster, max_lifters }

const one_page = data_table.Query { page_size: max_lifters }

data Row { name: Text, coach: Text, snatch: Int, jerk: Int }
Row is fields.Fields

fn Row.new(lifter: Lifter) -> Row {
  Row {
    name: lifter.name,
    coach: if lifter.coach.is_empty() { "no coach" } else { lifter.coach },
    snatch: lifter.snatch,
    jerk: lifter.jerk,
  }
}

pub view RosterTable(roster: Roster) {
  live columns = [
    column("name", "Name", sortable: false),
    column("coach", "Coach", sortable: false),
    column("snatch", "Snatch", sortable: false, numeric: true),
    column("jerk", "C&J", sortable: false, numeric: true),
  ]
  live rows = roster.lifters.map(lifter => Row(lifter))
  live table = data_table.table(@rows, row => row.name, @columns, one_page)

  <data_table.Table table={@table} label="The lifters as read" cards={false} class="roster-table"/>
}
