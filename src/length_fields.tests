// A length can be read before it's saved, on a screen of any width.
import test_tabs { BrowserTab, css }
import server/scenarios
import ../share/length { Units }
import ./main { play }
import ./scenes { fits, sent }

// A select that cuts its text short doesn't overflow, so its width is tested instead. This is what
// "+ 15/16" takes, with the padding and the arrow.
const fraction_width = 128.0

fn expect_whole_lengths(tab: BrowserTab, width: Int) {
  tab.resize(width, 800)
  expect not tab.overflows_horizontally(css("html, dialog, .tape-fields, .tape-fields input"))
  expect fits(tab, css(".tape-fields > *"), width)
  if tab.count(css(".tape-fields select")) > 0 {
    expect tab.bounding_boxes(css(".tape-fields select")).all(it => it.width >= fraction_width)
  }
}

test "feet, inches and a fraction can be read before they're saved" with scenarios, test_tabs {
  set_time_limit(2m)
  play(() => {
    order = sent(:imperial)
    tab = order.ann.open_tab("/sails/{order.id}")
    tab.type("Feet", "37")
    tab.type("Inches", "10")
    tab.type("Fraction of an inch", "13")
    for width in [360, 390, 1_280] { expect_whole_lengths(tab, width) }
  })
}

test "the widest lengths show whole wherever they're entered, on any screen from 360 px up"
    with scenarios, test_tabs {
  set_time_limit(5m)
  units = each(Units.all)

  // Some tapes count only inches, so each field gets the most digits that it can take.
  widest: List<(Text, Text)> = if units is :metric {
    [("Meters", "200.000")]
  } else {
    [("Feet", "1041"), ("Inches", "12499"), ("Fraction of an inch", "15")]
  }

  play(() => {
    order = sent(units)
    (dock, loft) =
      (order.ann.open_tab("/sails/{order.id}"), order.sam.open_tab("/sails/{order.id}?tab=sheet"))
    loft.click("Range of Luff")
    for (field, text) in widest {
      dock.type(field, text)
      for end in ["Shortest", "Longest"] { loft.type("{end}: {field}", text) }
    }

    for width in List.filled_by(24, at => 360 + 30 * at) + [1_280, 1_920] {
      for tab in [dock, loft] { expect_whole_lengths(tab, width) }
    }
  })
}
