// Visits to the page in windows of all sizes, with registers of all lengths.
import random { Rng }
import test_tabs { BrowserTab, css, open_tab }
import ./pages { open_with }
import ./register { Register }
import ./risk { Precaution }
import ./sample_rows { risk_of }
import ./screen { Area, area_of }

pub table Setting   | width: Int | height: Int | risks: Size | causes: Size {
  small_phone       | 320        | 568         | 12          | 4
  phone             | 390        | 800         | 30          | 20
  phone_on_its_side | 740        | 360         | 9           | 9
  tablet            | 820        | 1100        | 40          | 3
  half_a_laptop     | 683        | 650         | 20          | 15
  laptop            | 1366       | 768         | 50          | 25
  desktop           | 1920       | 1000        | 11          | 2
}

pub data Visit { tab: BrowserTab, window: Area }

pub fn Visit.new(setting: Setting) -> Visit {
  risks = List.filled_by(setting.risks, at => {
    // The bar under the grid has more to say of some rows than of others, and so grows and shrinks.
    name = "Work it all through again. ".repeat(at % 3).trim()
    precaution = if at % 4 == 3 {
      Precaution {}
    } else {
      Precaution { name, price: 1, cost_after: 0 }
    }

    risk_of(at + 1, 100, at * 7 % 10 + 1, "Cause {at % setting.causes + 1}", precaution)
  })

  Visit.in_window(open_with(Register { risks }), setting.width, setting.height)
}

pub fn Visit.to_example(width: Int = 1366, height: Int = 768) -> Visit {
  Visit.in_window(open_tab("/"), width, height)
}

fn Visit.in_window(tab: BrowserTab, width: Int, height: Int) -> Visit {
  tab.resize(width, height)
  Visit { tab, window: Area { left: 0.0, top: 0.0, right: F64(width), bottom: F64(height) } }
}

// Where a grid's cells can be seen. The header and the bar lie over them, and so does the first
// column, unless it's the one in question.
pub fn Visit.sight(self, panel: Str, is_first_column: Bool) -> Area {
  var sight = area_of(@tab, css(".{panel} .sheet")).within(@window)
  corner = area_of(@tab, css(".{panel} th:first-child"))
  sight.top = max(sight.top, corner.bottom)
  if not is_first_column { sight.left = corner.right }
  if panel == "risks" {
    sight.bottom = min(sight.bottom, area_of(@tab, css(".risks footer")).top)
  }

  sight
}

// Scrolls a grid and the page to anywhere that leaves some of its rows in sight.
pub fn Visit.scroll_about(self, panel: Str, edit rng: Rng) {
  sheet = css(".{panel} .sheet")
  @tab.scroll_by(sheet, F64(rng.between(-900, 900)), 0.0)
  @tab.scroll_by(sheet, 0.0, F64(rng.between(-400, 400)))
  @tab.scroll_by(css("h1"), 0.0, -10_000.0)

  area = area_of(@tab, sheet)
  (least, most) = (area.top + 220.0 - @window.bottom, area.bottom - 60.0)
  @tab.scroll_by(css("h1"), 0.0, least + rng.float() * (most - least))
}
