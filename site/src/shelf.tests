import ./design { Diner }
import ./samples { bare_top }
import ./units { cm }

test "the shelf has the last twenty tables, newest first, and each just once" {
  var shelf = List<Design>()
  for length in 100..=120 { shelve(edit shelf, bare_top(length, 90), bare_top(60, 60)) }
  shelve(edit shelf, bare_top(119, 90), bare_top(60, 60))
  expect shelf.map(it => it.top.length / cm) == [119, 120] + List.filled_by(18, i => 118 - i)
}

test "an example is only shelved if the room for each person would be lost with it" {
  roomy = Diner { elbow_width: 70 * cm }
  var shelf = List<Design>()
  shelve(edit shelf, Example.trestle.design(), Example.banquet.design_for(roomy))
  shelve(edit shelf, Example.banquet.design_for(roomy), Example.trestle.design_for(roomy))
  expect shelf == []
  shelve(edit shelf, Example.trestle.design_for(roomy), bare_top(60, 60))
  expect shelf == [Example.trestle.design_for(roomy)]
}
