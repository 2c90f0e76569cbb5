// A table of every total that can happen.
import fields
import extra/data_table { Column, Query, column }
import ../figures { money, read_amount }
import ../forecast { Forecast }

data TotalRow { total: Size, exactly: Text, at_most: Text }
TotalRow is fields.Fields

fn TotalRow.new(forecast: Forecast, total: Size) -> TotalRow {
  TotalRow {
    total,
    exactly: forecast.chance_text(total, total, places: 4),
    at_most: forecast.chance_text(0, total, places: 4),
  }
}

const columns: List<Column> = [
  column("total", "Total loss", sortable: false, numeric: true),
  column("exactly", "Exactly this", sortable: false, numeric: true),
  column("at_most", "This or less", sortable: false, numeric: true),
]

pub view Totals(forecast: Forecast) {
  var query = Query { page_size: 100 }
  var least = ""

  // There may be a million totals, so the table gets a page at a time, as it would from a server.
  live from = read_amount(@least) else 0
  live found =
    @query.page_of(forecast.totals[forecast.totals.partition_point(total => total < @from)..])
  live highest_covered = forecast.highest_covered()
  live rows = @found.rows.map(total => TotalRow(forecast, total))
  live table = data_table.table(
    @rows,
    row => "{row.total}",
    columns,
    @query,
    server_total: @found.total,
    on.query: @query = value,
  )

  <div class="totals">
    <data_table.Table
      table={@table}
      label="Totals"
      empty="No total is that large."
      cards={false}
      class="list-of-totals"
    >
      view cell(row, field) {
        if field == "total" {
          if row.total == @highest_covered { <span class="badge primary">"Reserve"</span>" " }
          {money(row.total)}
        } else {
          {@table.cell_text(row, field)}
        }
      }
    </data_table.Table>
    <input
      aria-label="Start from a total"
      placeholder="From total…"
      inputmode="numeric"
      value={edit @least}
      on.input={@query = @query.with_page(1)}
    />
    <data_table.Footer table={@table} label="Pages of totals" class="pages"/>
  </div>
}
