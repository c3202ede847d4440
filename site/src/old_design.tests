import codec
import test_tabs { open_blank_tab }
import ./units { cm, kg }

// No two of its numbers are alike.
const old_text = `{"title":"Ada's","top":{"ends":"round","length":1900000,"width":1100000},`
  + `"wood":"cherry","thickness":40000,"frame_weight":9000,"leaves":3,"leaf_width":440000,`
  + `"supports":[{"kind":"pedestal","x":410000,"y":120000,"along":"first","across":"second",`
  + `"travels":true,"size":140000,"base_length":560000,"base_width":580000}],`
  + `"diner":{"elbow_width":660000,"knee_width":480000,"knee_depth":320000,"lean":50000}}`

test "a design from the first version keeps every size, and isn't converted twice" {
  support = Support {
    kind: :pedestal,
    x: 41 * cm,
    y: 12 * cm,
    along: :first,
    across: :second,
    travels: true,
    size: 14 * cm,
    base_length: 56 * cm,
    base_width: 58 * cm,
  }

  design = Design {
    title: "Ada's",
    top: Top { ends: :round, length: 190 * cm, width: 110 * cm },
    wood: :cherry,
    thickness: 4 * cm,
    frame_weight: 9 * kg,
    leaves: 3,
    leaf_width: 44 * cm,
    supports: [support],
    diner: Diner { elbow_width: 66 * cm, knee_width: 48 * cm, knee_depth: 32 * cm, lean: 50 * kg },
  }

  expect json.try_decode<Design>(old_text) == design
  expect json.try_decode<Design>(json.encode(design)) == design
}

test "an old save or an old link opens, and outlasts a change and a reload" with test_tabs {
  tab = open_blank_tab()
  if each(true, false) {
    tab.store(:local, "design", old_text)
    tab.visit("/")
  } else {
    tab.visit("/#{codec.base64_url(old_text)}")
  }

  tab.type("Leaves", "1")
  tab.reload()
  expect tab.value("Width") == "110" and tab.value("Leaves") == "1"
}
