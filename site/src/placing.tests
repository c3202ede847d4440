import ./samples { legs, pedestals, table_of }

test "a support isn't offered a place that another would travel into" {
  design = Design { ..table_of(200, 90, [pedestals(0, 40), legs(30, 0, travels: true)]), leaves: 1 }

  // The legs stand at 30 cm and then at 55 cm, and a column has to be 14 cm from either.
  places = alternatives(design, 0, cm).map(other => other.supports[0].x / cm)
  expect places == [0, 86, 81, 76, 71, 16, 11]
}
