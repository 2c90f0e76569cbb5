// A plan that has been found: what to take and drop, and what that would do.
import fields
import extra/data_table { Column, column }
import ../figures { average, money }
import ../plan { Plan }
import ../risk { Risk }

data FigureRow { figure: Text, now: Text, planned: Text }
FigureRow is fields.Fields

const columns: List<Column> = [
  column("figure", "Figure", sortable: false),
  column("now", "Now", sortable: false, numeric: true),
  column("planned", "With the plan", sortable: false, numeric: true),
]

pub view Proposal(plan: Plan, on.take) {
  live changes = plan.changes()
  live rows = figure_rows(plan)
  live table = data_table.table(@rows, row => row.figure, columns)

  <div class="proposal">
    if not @changes.is_empty() {
      <Changes title="Take" risks={@changes.filter(it => it.precaution.is_taken)}/>
      <Changes title="Drop" risks={@changes.filter(it => not it.precaution.is_taken)}/>
    }
    <div class="figures">
      <data_table.Table table={@table} label="The plan's figures" cards={false}/>
      if not @changes.is_empty() {
        <button class="primary" on.click={on.take()}>"Take this plan"</button>
      }
    </div>
  </div>
}

view Changes(title: Str, risks: [Risk]) {
  <div role="group" aria-label="To {title.lower_ascii()}">
    <h3>{title}</h3>
    if risks.is_empty() {
      <p class="muted">"Nothing"</p>
    } else {
      <ul>
        for risk in risks {
          <li>
            <span>
              if not risk.precaution.name.is_empty() {
                {risk.precaution.name}
              } else {
                "The precaution"
              }
              " "
              <small class="muted">"against {risk.title()}"</small>
            </span>
            " "
            <span class="number">{money(risk.precaution.price else panic("it's open"))}</span>
          </li>
        }
      </ul>
    }
  </div>
}

fn figure_rows(plan: Plan) -> List<FigureRow> {
  (now, planned) = (plan.now, plan.chosen.figures)
  [
    FigureRow { figure: "Reserve", now: money(now.reserve), planned: money(planned.reserve) },
    FigureRow { figure: "Precautions cost", now: money(now.price), planned: money(planned.price) },
    FigureRow {
      figure: "Reserve + precautions",
      now: money(now.sum()),
      planned: money(planned.sum()),
    },
    FigureRow {
      figure: "Average loss",
      now: average(now.average),
      planned: average(planned.average),
    },
    FigureRow { figure: "Worst case", now: money(now.worst), planned: money(planned.worst) },
  ]
}
