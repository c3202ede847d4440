// A size that's shown without "≈" is exactly the size that was seated.
import random { Rng }
import test_tabs { css, open_tab }
import ./design { Design, Diner, Support, Top }
import ./page_steps { choose_example, enter, open_design, open_example, open_short_table }
import ./units { Unit, Units, cm, inch }

with test_tabs

test "160 cm doesn't pass for 63 in, and 63 can be typed over it" {
  tab = open_short_table()
  expect tab.value("Closed length") == "≈63" and tab.value("Elbow width") == "21"
  expect tab.texts(css(".length, .count")) == ["No leaves · ≈63 in", "5 seats"]

  enter(tab, "Closed length", "63")
  expect tab.value("Closed length") == "63"
  expect tab.texts(css(".length, .count")) == ["No leaves · 63 in", "6 seats"]
  tab.click("cm")
  expect tab.value("Closed length") == "≈160" and tab.value("Width") == "80"

  enter(tab, "Closed length", "127")
  tab.click("in")
  expect tab.value("Closed length") == "50"
}

test "a top that's a little short of 72 in isn't called 72 in" {
  tab = open_example("Farmhouse")
  tab.click("in")
  enter(tab, "Closed length", "71.96")
  expect tab.value("Closed length") == "≈71 15/16"
  expect tab.texts(css(".length"))[0] == "No leaves · ≈71 15/16 in"
  enter(tab, "Closed length", "71.99")
  expect tab.texts(css(".length"))[0] == "No leaves · ≈72 in"
}

test "weights and the lever's arms have no mark" {
  tab = open_tab("/")
  tab.click("in")
  expect tab.value("Hard lean") == "88" and tab.value("Frame weight") == "18"
  expect tab.texts(css("main .lever text")) == ["175 lb", "11.8 in", "69 lb", "29.5 in"]
}

fn whole_number(digits: Str) -> Int { digits.to_int() else panic("a size is made of numbers") }

fn millimeters_in(number: Str) -> Int {
  (whole, decimal) = number.cut('.')
  10 * whole_number(whole) + whole_number(decimal else "0")
}

fn sixteenths_in(number: Str) -> Int {
  number.words().list().sum(word => match word.cut('/') {
    (above, some(below)) => 16 * whole_number(above) / whole_number(below)
    (_, none) => 16 * whole_number(word)
  })
}

// Reads a size such as "≈31 1/2" in whole numbers, and compares it with the true one.
fn expect_size(shown: Str, amount: Int, unit: Unit) {
  number = shown.replace("≈", "")
  (steps, step) = if unit == :inches {
    (sixteenths_in(number), inch / 16)
  } else {
    (millimeters_in(number), cm / 10)
  }

  error = (steps * step - amount).abs()
  expect (shown, shown.starts_with("≈")) == (shown, error != 0)
  expect 2 * error <= step
}

// It's exact in centimeters, in inches, in both or in neither.
fn size_near(edit rng: Rng, about_cm: Int) -> Int {
  step = [cm / 10, inch / 1000, inch / 2, inch / 16][rng.below(4)]
  (about_cm * cm + rng.below(cm)).round_up(step) + if rng.chance(0.2) { 1 } else { 0 }
}

fn mixed_table(edit rng: Rng) -> Design {
  support = Support {
    kind: :pedestal,
    x: size_near(edit rng, 40),
    y: size_near(edit rng, 20),
    size: size_near(edit rng, 10),
    base_length: size_near(edit rng, 25),
    base_width: size_near(edit rng, 15),
  }

  Design {
    top: Top { length: size_near(edit rng, 160), width: size_near(edit rng, 90) },
    thickness: size_near(edit rng, 3),
    leaves: :middle(2),
    leaf_width: size_near(edit rng, 50),
    supports: [support],
    diner: Diner {
      elbow_width: size_near(edit rng, 60),
      knee_width: size_near(edit rng, 45),
      knee_depth: size_near(edit rng, 35),
    },
  }
}

// Checks each size in some text, which is any number that comes before the unit's symbol.
fn expect_sizes(texts: [Text], amounts: [Int], unit: Unit) {
  words = texts.join(" ").words().list()
  var shown = List<Text>()
  for i in 1..words.size {
    is_number = words[i - 1].bytes.last()?.is_digit() == true
    if not is_number or words[i] != unit.symbol { continue }

    // None of these sizes is under an inch, so a fraction follows its whole number.
    shown.push(words[if words[i - 1].has('/') { i - 2 } else { i - 1 }..i].join(" "))
  }

  expect shown.size == amounts.size
  for i, size in shown { expect_size(size, amounts[i], unit) }
}

test "a size is marked just when it's rounded, wherever it's shown" {
  set_time_limit(120s)
  var rng = random.new(each(0..6))
  unit = each(Units.metric, Units.imperial).length
  design = mixed_table(edit rng)
  (top, support, diner, leaf) = (design.top, design.supports[0], design.diner, design.leaf_width)
  tab = open_design(design)
  tab.click(unit.symbol)
  for (field, amount) in [
    ("Closed length", top.length),
    ("Width", top.width),
    ("Thickness", design.thickness),
    ("Each leaf", leaf),
    ("From joint", support.x),
    ("From midline", support.y),
    ("Column size", support.size),
    ("Feet along", support.base_length),
    ("Feet across", support.base_width),
    ("Elbow width", diner.elbow_width),
    ("Knee width", diner.knee_width),
    ("Knee depth", diner.knee_depth),
  ] {
    expect_size(tab.value(field), amount, unit)
  }

  lengths = [top.length, top.length + leaf, top.length + 2 * leaf]
  room = [diner.elbow_width, diner.knee_width, diner.knee_depth, 30 * cm]
  expect_sizes(tab.texts(css(".length")), lengths, unit)
  expect_sizes(tab.texts(css("#plan .dimensions text")), [lengths[2], top.width, leaf], unit)
  expect_sizes(tab.texts(css("main .seat-reasons li")), room, unit)

  tab.set_printing(true)
  expect_sizes(
    tab.texts(css(".sheets .dimensions text")),
    [lengths[0], top.width, lengths[1], top.width, leaf, lengths[2], top.width, leaf],
    unit,
  )
  expect_sizes(tab.texts(css(".seating-sheet:last-child .seat-reasons li")), room, unit)
  tab.set_printing(false)

  choose_example(tab, "Trestle")
  tab.click("Examples")
  name = tab.texts(css("[role=menuitem]:last-child")).map(text => text.replace("×", unit.symbol))
  expect_sizes(name, [top.length, top.width], unit)
}

type LengthInCm = Int where 0 <= it <= 1000

test "any length is marked just when it's rounded" (about: LengthInCm, seed: u32, units: Units) {
  var rng = random.new(seed)
  amount = size_near(edit rng, about)
  expect_size(units.length.marked_text(amount), amount, units.length)
}
