import test_tabs { BrowserTab, css, open_tab, wait }
import ./examples { Example }
import ./page_steps { choose_example, copied_code, enter, open_design, open_example, results }
import ./samples { end_table }

with test_tabs

test "a link opens the same table elsewhere, and only once" {
  maker = open_example("Trestle")
  enter(maker, "Title on each sheet", "Zoë's #1 table")
  maker.click("Copy link")
  link = maker.copied() else panic("nothing was copied")
  (site, some(code)) = link.cut('#') else panic("the link has no design")
  expect site.starts_with("http") and site.ends_with("/")

  customer = open_tab("/#{code}", browser: "customer")
  expect results(customer) == results(maker)
  expect customer.value("Title on each sheet") == "Zoë's #1 table"
  enter(customer, "Width", "95")
  customer.reload()
  expect customer.value("Width") == "95" and customer.address() == "/"
}

test "Undo brings back the table that a link replaced" {
  tab = open_example("Farmhouse")
  code = codec.base64_url(
    `{"top":{"length":700000,"width":700000},"supports":[{"kind":"leg","x":900000}]}`
  )
  tab.visit("/#{code}")
  expect tab.value("Width") == "70" and tab.value("From joint") == "31.5"
  tab.click("Undo")
  expect tab.value("Width") == "90"
}

test "a damaged link leaves the design alone" {
  tab = open_example("Farmhouse")
  legless = codec.base64_url(`{"top":{"length":700000,"width":700000},"supports":[]}`)
  tab.visit("/#{each("eyJ0b3Ai", legless)}")
  expect tab.is_visible("That link is damaged, so nothing was opened.")
  expect tab.value("Width") == "90"
}

test "a table outlasts a link that's opened in another tab" {
  maker = open_example("Farmhouse")
  enter(maker, "Width", "95")
  open_design(Example.trestle.design()).close()
  choose_example(maker, "Bring back Pine, 180 × 95 cm")
  expect maker.value("Width") == "95"
}

type Replacement = link_here | link_in_new_tab | example

test "every table that's been replaced can be brought back, even after a reload" {
  first = each(0..3)
  tab = open_tab("/")
  for i in 0..3 {
    enter(tab, "Title on each sheet", "Table {i}")
    enter(tab, "Elbow width", "6{i}")
    match Replacement.all[(first + i) % 3] {
      :link_here => tab.visit("/#{codec.base64_url(json.encode(Example.trestle.design()))}")
      :link_in_new_tab => open_design(Example.banquet.design()).close()
      :example => choose_example(tab, "Farmhouse")
    }
  }

  // Bringing one back replaces a table too.
  enter(tab, "Title on each sheet", "Table 3")
  enter(tab, "Elbow width", "63")
  tab.reload()
  for i in 0..=3 {
    choose_example(tab, css("[role=menuitem]", showing: "Table {i}"))
    expect tab.value("Title on each sheet") == "Table {i}" and tab.value("Elbow width") == "6{i}"
  }
}

fn units_shown(tab: BrowserTab) -> Text {
  tab.texts(css("[aria-label=Units] [aria-pressed=true]")).join("")
}

test "a link that's copied in inches opens in inches for a new customer, who stays in them" {
  maker = open_example("Farmhouse")
  maker.click("in")
  enter(maker, "Width", "36")
  customer = open_tab("/#{copied_code(maker)}", browser: "customer")
  expect units_shown(customer) == "in" and customer.value("Width") == "36"
  customer.reload()
  expect units_shown(customer) == "in" and customer.value("Width") == "36"
}

// A customer's tab, which has a table of its own that's 86 cm wide.
fn customer_in(symbol: Str) -> BrowserTab {
  tab = open_example("Trestle", browser: "customer")
  tab.click(symbol)
  tab
}

test "a link shows what the maker saw as it was copied, whatever the customer had" {
  set_time_limit(120s)
  (makers_units, customers_units) = (each("cm", "in"), each("cm", "in"))
  maker = open_example(each("Farmhouse", "Trestle"))
  maker.click(makers_units)
  (code, seen) = (copied_code(maker), maker.texts(css("main")))

  var customer = customer_in(customers_units)
  if each(true, false) {
    customer.visit("/#{code}")
  } else {
    customer = open_tab("/#{code}", browser: "customer")
  }

  expect units_shown(customer) == makers_units and customer.texts(css("main")) == seen
  customer.reload()
  expect units_shown(customer) == makers_units and customer.texts(css("main")) == seen
}

test "a link of either earlier form opens its table, and leaves the units alone" {
  symbol = each("cm", "in")
  old_form = each(
    `{"top":{"length":1270000,"width":1270000},"supports":[{"kind":"pedestal"}]}`,
    `{"stet_version":2,"top":{"length":12700000,"width":12700000},"supports":[{"kind":"pedestal"}]}`,
  )

  tab = customer_in(symbol)
  tab.visit("/#{codec.base64_url(old_form)}")
  expect units_shown(tab) == symbol
  expect tab.value("Width") == if symbol == "cm" { "127" } else { "50" }
}

// Links that are out there have these names in them, so they mustn't change.
test "a link names its units" {
  (symbol, name) = each(("cm", "metric"), ("in", "imperial"))
  expect copied_code(customer_in(symbol)).starts_with("{name}.")
}

test "a link that's cut short or garbled changes neither the table nor the units" {
  maker = open_example("Farmhouse")
  maker.click("in")
  code = copied_code(maker)
  customer = customer_in("cm")
  for size in [1, 2, 8, 9, 10, code.size / 2, code.size - 4] {
    for damaged in [code.first_bytes(size), "{code.first_bytes(size)}!{code}"] {
      customer.visit("/#{damaged}")
      expect customer.is_visible("That link is damaged, so nothing was opened.")
      expect units_shown(customer) == "cm" and customer.value("Width") == "86"
      wait(1m)
    }
  }
}

test "end leaves come back after a reload, by a link, and from the earlier designs" {
  maker = open_design(end_table(3, 0, 70))
  seen = results(maker)
  maker.reload()
  expect results(maker) == seen and maker.value("Left end") == "3"

  customer = open_tab("/#{copied_code(maker)}", browser: "customer")
  expect results(customer) == seen and customer.value("Right end") == "0"

  choose_example(maker, "Trestle")
  maker.reload()
  choose_example(maker, "Bring back Oak, 180 × 90 cm")
  expect results(maker) == seen
}

// Links that are out there have this form, so it mustn't change.
test "a link is damaged if it has end leaves on a round top, or too many at an end" {
  (ends, leaves, is_whole) = each(
    ("square", "[3,3]", true),
    ("round", "[1,1]", false),
    ("round", "[0,0]", false),
    ("square", "[4,0]", false),
    ("square", "[0,4]", false),
    ("square", "[-1,1]", false),
  )

  start = each(
    `{"stet_version":3,"top":{"ends":"ENDS","length":18000000,"width":9000000},`,
    `{"stet_version":4,"top":{"ends":"ENDS","length":36000000,"width":18000000},`,
  )

  text = start + `"leaves":{"ends":LEAVES},"supports":[{"kind":"pedestal"}]}`
  tab = open_tab(
    "/#metric.{codec.base64_url(text.replace("ENDS", ends).replace("LEAVES", leaves))}"
  )
  expect tab.is_visible("That link is damaged, so nothing was opened.") == not is_whole
  expect tab.value("Width") == if is_whole { "90" } else { "120" }
}
