import ./samples { legs, pedestals, table_of }

test "a support isn't offered a place that another would travel into" {
  design = Design { ..table_of(200, 90, [pedestals(0, 40), legs(30, 0, travels: true)]), leaves: 1 }

  // The legs stand at 30 cm and then at 55 cm, and a column has to be 14 cm from either.
  places = alternatives(design, 0, cm).map(other => other.supports[0].x / cm)
  expect places == [0, 86, 81, 76, 71, 16, 11]
}

test "legs are tried from 4 cm inside the edge, in to where a pair would meet" {
  places = alternatives(table_of(200, 90, [legs(each(0, 80), 35)]), 0, cm).map(it => it.supports[0])
  expect places.filter(place => place.x == 92 * cm).map(place => place.y / cm)
    == [37, 33, 29, 25, 21, 17, 13, 9, 5]
}
