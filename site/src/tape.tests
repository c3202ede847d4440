test "a fraction is read with a space or a hyphen, or by itself" {
  for entry in ["72 1/2", "72-1/2", "72  1/2", "72 - 1/2", "72 4/8", "72 8/16"] {
    expect (entry, read_fraction(entry)) == (entry, some(72.5))
  }

  expect read_fraction("13/16") == 0.8125 and read_fraction("0 13/16") == 0.8125
  expect read_fraction("72 0/4") == 72.0
}

test "only halves, quarters, eighths and sixteenths that are less than one are read" {
  for below in 0..=64 {
    for above in 0..=64 {
      is_on_tape = [2, 4, 8, 16].has(below) and above < below
      expect read_fraction("7 {above}/{below}")
        == if is_on_tape { some(7.0 + F64(above) / F64(below)) } else { none }
    }
  }
}

test "nothing else is a fraction" {
  entries = [
    "", "/", "721/2", "72 1/", "72 /2", "72 1/2/4", "72 1 / 2", "72 1 2", "7 2 1/2", "7 2-1/2",
    "72.5 1/4", "72,5 1/4", "72 1.0/2", "7e1 1/2", "-1/2", "-72 1/2", "+72 1/2", "72 +1/2",
    "72--1/2", "72 1/-2", "72 1/2-", "72 1/2 in", "72 ½", "72 1/18446744073709551618",
  ]

  expect entries.filter(entry => read_fraction(entry) is not none) == []
}

test "every mark of an inch is in lowest terms" {
  expect List.filled_by(18, i => reading(i * inch / 16)).join(", ")
    == "0, 1/16, 1/8, 3/16, 1/4, 5/16, 3/8, 7/16, 1/2, 9/16, 5/8, 11/16, 3/4, 13/16, 7/8, 15/16, 1, 1 1/16"
}

test "a tie goes up, and can carry into the whole number" {
  (thirty_seconds, below, at) =
    each((1, "0", "1/16"), (32 * 15 + 19, "15 9/16", "15 5/8"), (32 * 35 + 31, "35 15/16", "36"))
  tie = thirty_seconds * inch / 32
  expect reading(tie - 1) == below and reading(tie) == at
}
