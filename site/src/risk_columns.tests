import ./pages { storm_register }
import ./views/risk_cells { Row, columns_for }

test "the typed columns are an Entry's fields, in order" {
  names = fields.values(Entry.of_risk(Risk { id: 1 })).map(it => it.name)
  expect RiskColumn.all.filter(it => it.is_typed()).map(it => it.source)
    == names.map(name => Source.typed(name))
}

test "each column that's drawn is known by its field, which a Row has unless it's the button's" {
  expect columns_for([]).map(it => RiskColumn.of_field(it.field)) == RiskColumn.all
  names = fields.values(Row(storm_register(), storm_register().risks[0], 5)).map(it => it.name)
  expect RiskColumn.all.filter(it => not names.has(it.field())) == [:remove]
}

test "cells change just what's typed in them" {
  flood = storm_register().risks[0].taking(true).marked(true)
  expect with_cells(flood, [(:cost, "7k"), (:taken, "no"), (:cut, "3")])
    == Risk { ..flood, cost: 7 }
}

test "of two bad cells, the one on the left is named" {
  expect with_cells(Risk { id: 1 }, [(:price, "dear"), (:chance, "high")]) fails BadCell {
    column: :chance,
    ..,
  }
}
