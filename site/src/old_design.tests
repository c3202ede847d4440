import codec
import test_tabs { open_blank_tab }
import ./page_steps { choose_example, results }
import ./report { Report }
import ./units { cm, kg }
import ./wording

// No two of its numbers are alike.
const old_text = `{"title":"Ada's","top":{"ends":"round","length":1900000,"width":1100000},`
  + `"wood":"cherry","thickness":40000,"frame_weight":9000,"leaves":3,"leaf_width":440000,`
  + `"supports":[{"kind":"pedestal","x":410000,"y":120000,"along":"first","across":"second",`
  + `"travels":true,"size":140000,"base_length":560000,"base_width":580000}],`
  + `"diner":{"elbow_width":660000,"knee_width":480000,"knee_depth":320000,"lean":50000}}`

const second_text = `{"stet_version":2,"title":"Ada's",`
  + `"top":{"ends":"round","length":19000000,"width":11000000},`
  + `"wood":"cherry","thickness":400000,"frame_weight":9000,"leaves":3,"leaf_width":4400000,`
  + `"supports":[{"kind":"pedestal","x":4100000,"y":1200000,"along":"first","across":"second",`
  + `"travels":true,"size":1400000,"base_length":5600000,"base_width":5800000}],`
  + `"diner":{"elbow_width":6600000,"knee_width":4800000,"knee_depth":3200000,"lean":50000}}`

const third_text = second_text
  .replace(`"stet_version":2`, `"stet_version":3`)
  .replace(`"leaves":3`, `"leaves":{"middle":3}`)

test "a design from any earlier version keeps every size, and isn't converted twice" {
  support = Support {
    kind: :pedestal,
    x: 41 * cm,
    y: 12 * cm,
    along: :first,
    across: :second,
    travels: true,
    size: 14 * cm,
    base_length: 56 * cm,
    base_width: 58 * cm,
  }

  design = Design {
    title: "Ada's",
    top: Top { ends: :round, length: 190 * cm, width: 110 * cm },
    wood: :cherry,
    thickness: 4 * cm,
    frame_weight: 9 * kg,
    leaves: :middle(3),
    leaf_width: 44 * cm,
    supports: [support],
    diner: Diner { elbow_width: 66 * cm, knee_width: 48 * cm, knee_depth: 32 * cm, lean: 50 * kg },
  }

  expect json.try_decode<Design>(each(old_text, second_text, third_text)) == design
  expect json.try_decode<Design>(json.encode(design)) == design
}

test "an old save or an old link opens, and outlasts a change and a reload" with test_tabs {
  tab = open_blank_tab()
  if each(true, false) {
    tab.store(:local, "design", old_text)
    tab.visit("/")
  } else {
    tab.visit("/#{codec.base64_url(old_text)}")
  }

  tab.type("Leaves", "1")
  tab.reload()
  expect tab.value("Width") == "110" and tab.value("Leaves") == "1"
}

const first_farmhouse = `{"top":{"length":1800000,"width":900000},"wood":"pine","leaves":2,`
  + `"leaf_width":600000,`
  + `"supports":[{"kind":"leg","x":800000,"y":350000,"travels":true,"size":80000}]}`

const second_farmhouse = `{"stet_version":2,"top":{"length":18000000,"width":9000000},`
  + `"wood":"pine","leaves":2,"leaf_width":6000000,`
  + `"supports":[{"kind":"leg","x":8000000,"y":3500000,"travels":true,"size":800000}]}`

const third_farmhouse = second_farmhouse
  .replace(`"stet_version":2`, `"stet_version":3`)
  .replace(`"leaves":2`, `"leaves":{"middle":2}`)

test "each earlier link, save and shelf opens with middle leaves, and the results that it had"
    with test_tabs {
  tab = open_blank_tab()
  text = each(first_farmhouse, second_farmhouse, third_farmhouse)
  match each("link", "link with units", "save", "shelf") {
    "link" => tab.visit("/#{codec.base64_url(text)}")
    "link with units" => tab.visit("/#metric.{codec.base64_url(text)}")
    "save" => {
      tab.store(:local, "design", text)
      tab.visit("/")
    }
    else => {
      tab.store(:local, "shelf", "[{text}]")
      tab.visit("/")
      choose_example(tab, "Bring back Pine, 180 × 90 cm")
    }
  }

  expect tab.value("Leaves") == "2"
  expect results(tab) == [
    "No leaves · 180 cm 6 seats Tips at 167 kg",
    "1 leaf · 240 cm 8 seats Tips at 198 kg",
    "2 leaves · 300 cm 10 seats Tips at 230 kg",
  ]
}

// Each way's seats, its load in grams and where it tips.
fn exact_results(text: Str) -> List<Text> {
  design = json.try_decode<Design>(text) else panic("it's a design")
  Report.of(design).all_outcomes.map(outcome => {
    tip = outcome.tip else panic("it can tip")
    "{outcome.seat_count()}, {tip.load}, {wording.edge_name(tip.edge, outcome.seating.layout.outline)}"
  })
}

// These are the third version's own answers. Finer rounding would change some of each table's.
test "an earlier table keeps its loads to the gram, and tips at the same edges" {
  in_eighths = `{"stet_version":3,"top":{"length":20828000,"width":11557000},`
    + `"leaves":{"ends":[2,0]},"leaf_width":5111750,"thickness":222250,`
    + `"supports":[{"kind":"leg","x":9890125,"y":5318125,"size":476250}],`
    + `"diner":{"elbow_width":5588000,"knee_width":4762500,"knee_depth":2667000}}`
  expect exact_results(in_eighths)
    == ["8, 845495, the back edge", "9, 91014, the left end", "11, 39761, the left end"]

  lopsided = `{"stet_version":3,"top":{"ends":"round","length":9762236,"width":9762236},`
    + `"leaves":{"middle":2},"leaf_width":5718048,"thickness":329184,`
    + `"supports":[{"kind":"pedestal","x":910082,"along":"first","size":2156968,`
    + `"base_length":5926328,"base_width":5017008},`
    + `{"kind":"leg","x":966597,"y":2116709,"travels":true,"size":493014}],`
    + `"diner":{"elbow_width":5405374,"knee_width":3887216,"knee_depth":2741168}}`
  expect exact_results(lopsided)
    == ["2, 49236, the right end", "4, 67436, the left end", "6, 85997, the back right curve"]
}
