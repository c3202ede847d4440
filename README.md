# Table Legs and Knees

A planner for extending dining tables. It says how many people a table really seats, and where a
lean would tip it, with every number of leaves. It runs in the browser, with no server. It's written
in Stet, whose pages are experimental, and has been tried only in Chromium.

    stet run --watch    # serves the page
    stet test           # runs the tests, and with --scripts measures the fields in Chromium
    stet prove          # proves the claims
    stet release        # writes the site to site/dist

## Using it

1. Start from an example, and say where the leaves go. Type the sizes of the top and its leaves, or
   drag their dimension lines.
2. Drag the legs and pedestals, or move them with the arrow keys, and say which travel with the
   ends. They come in mirrored sets, so a pedestal that's pulled off the joint becomes a pair.
   **Find a better place** tries a grid of places, and puts steadiness before seats.
3. Choose a length to see its chairs, the seats that its legs cost, and why it tips where it does.
4. **Print** gives a sheet for every length. **Copy link** gives a link that holds the whole design.

The browser keeps the open design. **Examples** also lists the last 20 that were replaced, as by a
link or an example. To keep one for good, copy its link and store that. Escape calls off a drag.

Ctrl+Z does what **Undo** does, and Ctrl+Shift+Z what **Redo** does, in a field too. But if the field
has typing that hasn't been entered, Ctrl+Z takes back all of that typing and nothing else, and
Ctrl+Shift+Z does nothing. Enter, an arrow key's step or leaving the field enters it, even if it's
then refused.

A link carries the units that were showing when it was copied, and opening it switches the page to
them. An earlier link that has no units still opens, and leaves them alone, as does a damaged one.

A field takes a decimal point or a decimal comma. Loads are shown rounded down, so one that's over a
hard lean by too little to show is called "only just steady".

## Inches

In inches, a length field also takes a fraction, as in "72 1/2", "72-1/2" or "13/16". Centimeters and
weights don't.

- A fraction is in halves, quarters, eighths or sixteenths, and is less than one. It needn't be in
  lowest terms. Spaces don't matter around the entry, or between the whole number and the fraction,
  even beside a hyphen. Anything else is refused.
- A decimal that equals a fraction, such as 38.4375, is that size. Any other is read to a thousandth.
- Sizes and a table's lengths are shown to the nearest sixteenth, in lowest terms, and a tie goes up.
  One that isn't a whole number of sixteenths has "≈", so 71.96 is kept, and shown as "≈71 15/16".
- The lever's arms and the limits keep their decimals. A fraction meets the limits as its decimal does,
  so a thickness of 3 15/16 is past 3.9, though 10 cm is shown as "≈3 15/16".
- On a phone, these fields bring up the full keyboard, for its slash and space.

## Leaves at the ends

**Leaves go** in the middle, where the top parts, or at the ends, where each end takes up to three.

- Switching to the ends shares the leaves evenly, and an odd one goes right. Switching back adds them.
- With end leaves nothing travels, and legs are measured from the middle of the closed top and stay
  under it. Which of them traveled is remembered for switching back.
- End leaves need square ends. Choosing Round puts them in the middle, as part of the same change.
- Links and saves from before end leaves have middle ones. A link with end leaves on a round top, or
  with more than three at an end, is damaged.

A *way* is how a number of leaves is shared between the ends, such as "(0 left, 2 right)". Every way
is seated and tipped. Each number has one tab and one sheet, which show its best way, and the headline
and **Find a better place** count those ways' seats. The tipping warning uses the worst of all ways.

- A steady way beats one that isn't. Between steady ones more seats wins, and then the greater load.
  Between others the greater load wins. A tie goes to more leaves on the right, and on a symmetrical
  table mirrored ways tie.
- If the best way is steady and another of that number isn't, its tab and sheet say "Another way tips".
- Where a number has several ways, they're listed by the plan and on the sheet. Choosing one shows its
  plan and reasons, and changes no tab, sheet or warning. The plan goes back to the best way when a
  length is chosen, the leaves are changed or another table is opened. A drag keeps the way that it
  began with until it's over.
- If ways tie for the worst, the warning names the fewest leaves, and then the most on the right.

## The rules

Sizes are read to a millimeter, or to a sixteenth or a thousandth of an inch, and held exactly.

The proofs are about the results that are worked out from a design. What the page draws, says and
prints is only tested, as are its forms, undo, saving, links and most of dragging. No proof rules out a
panic.

**A seat is counted only if it has its full elbow width, and no leg stands in its knee space.**

- Proved: in each way, every leg and column of the design is there, at its full size, and has
  traveled or not as it should. With end leaves, each keeps its place under the closed top. There are
  no others.
- Proved: any two counted seats are at least an elbow width apart along the edge, both ways round,
  and that edge is as long as the top's sizes make it, to about 0.001 mm.
- Proved, on a square top: every counted seat has a place on the top that's an elbow width across and
  30 cm deep, and overlaps no other. No part of a leg or a column is inside its knee space. This is
  stated in `square_rule`, which shares no geometry with the code.
- Proved, with round ends: no part of a leg or a column is inside a counted seat's knee space, but
  for the outer 0.004 mm of each face, so that rounding can't turn a touch into an overlap.
- Only tested, with round ends: where a chair at some distance along the edge is, and which way it
  faces. An exact model checks that, and that no leg is more than 0.01 mm inside anyone's knee space.

**No seat is missed: a table gets the most seats that the rules allow, at every length and in every way.**

That includes a chair whose knees fit at just one spot, touching a leg or a column. Knees that are
short of room, even by a millimeter, don't count.

- Only tested: that the search for chairs finds the most. Each shape of top is compared with an exact
  model of its own, for all sizes of diner, and has to find chairs whose knees touch legs on both sides.
- Proved, on a square top: a chair that the search finds, and that has its room, is only turned down
  if it's too near one that's counted.

**Every number of leaves, from none to all, gets its own result.**

- Proved: a report has a result for every way that the table can take, and for no other. Middle leaves
  have one way for each number. Each is seated, weighed and tipped on a top that's longer by just its
  leaves.
- Proved: a report has one best way for each number, in order, and no way of that number beats it.
  "Another way tips" applies just when that number has both a steady way and one that isn't.
- Only tested: that mirrored ways tie, that the page shows the report of the design that's open, and
  that it lists the ways and prints every length.

**The tipping warning always uses the worst of every way, whether it's showing or not.**

- Proved: the warning gives the load and the verdict of the way with the smallest load, and a tie goes
  as it should.
- Proved: a lighter load than the one that's given doesn't tip that way, wherever on the top it's put.
  So a "steady" table takes a hard lean in every way. This is stated in `standing`.
- That proof takes the table's weight and its center as they were found. It also takes **a pedestal's
  feet to reach all four corners** of Feet along × Feet across. A round base of those sizes, or a cross
  whose feet point along and across, can tip at a much smaller load. The page says so by each
  pedestal's fields, and on every sheet of a table that has one.
- Only tested: finding that weight and its center, which are compared with sums done by hand and with
  a cutting list, in every wood. That a load is no lower than it need be, and that the edge which is
  named is the easiest, are checked by a model that tries a load all round the edge. Each way's seats
  and load are also compared with a plain model of a table on four legs.

**Legs that collide are warned of, on screen and on every sheet.**

Two legs or columns collide if they overlap while the table is closed, or at any point as it slides
open to take its leaves, even if they're of one mirrored set. Touching is fine. With end leaves
nothing slides, so they only collide if they overlap where they stand. **Pedestals' feet
aren't checked,** against each other or against legs. The warning says that the table can't be built,
or gives the fewest leaves that it can't take. Every length's plan has a cross behind each leg that
collides at any point. The design is still accepted, and keeps its seats, loads and tipping warning.

- Proved: a collision is found just when two legs or columns overlap at some point from closed to
  fully open. The number that's found is the fewest leaves at which they do, or 0 for a closed table.
- Proved: a leg is found to collide just when it's one of two that overlap, and no place is tried for
  a suggestion if the support would collide there.
- Only tested: the warning's words and the crosses, against a model that slides the table open.

**A size that's shown without "≈" is exactly the size that was seated.**

A size or a table's length has "≈" just when its number is rounded, so 160 cm is "≈63 in" and 127 cm
is "50 in". Typing a plain number or a fraction sets that size, even over the same digits. One that's
just past a limit, such as a width of 23.6 in, gives the limit and so keeps its mark. An arrow key
steps from the number that's shown, and visiting a field changes nothing. Weights, the lever's arms
and the limits in a field's message are never marked.

- Proved, in inches: a length is rounded to the nearest sixteenth, a tie goes up, a whole number of
  sixteenths isn't changed, and its fraction is reduced to lowest terms.
- Only tested: the mark and the text. Every field, tab, drawing and sheet is read back and compared in
  whole numbers. Long numbers are measured on a laptop, a phone and a sheet, and each field's longest
  size in windows from 320 to 1920 pixels wide, with scroll bars that take up room and without.

**A size gives the same table as a fraction or as a decimal.**

- Proved: a numerator and a denominator are taken just when they make halves, quarters, eighths or
  sixteenths that are less than one, and keep their value.
- Only tested: reading the text, and that both forms give the same size. Every sixteenth up to 160 in
  is tried both ways, and shown back.

**An earlier link or save keeps its sizes, seats and loads.**

- Only tested: each earlier form is opened, and two tables are compared to the gram with what the
  last version gave.

**A leg stays under the top.**

A leg or a column that would stick out is pulled back in. A pedestal's feet may reach past the top.

- Proved: pulling them in leaves every leg and column under the closed top, and moves none that was
  under it already.
- Only tested: that this is done after each change, and that they stay under the top as it opens.

**A suggestion puts steadiness before seats, and says when it gives some up.**

Seats are added up over all the lengths' best ways, so one length may lose some. They may be given up
even for a table that still isn't steady. If any length loses a seat, the message has every length's
count, as in "Seats go from 6, 7, 9 to 4, 4, 9." Collisions play no part in the ranking, so a support
that already collides stays where it is unless a clear place ranks higher.

- Proved, when two places are compared: a steady one beats any that isn't, and is never beaten by one
  with fewer seats in all. If neither is steady, the one that tips more easily never wins.
- Proved: the sentence about seats is made just when some length has fewer than before.
- Only tested: that more seats wins between steady places, that the best place is the one suggested,
  and that the comparison and the message are given the right seats and loads.

**Undo and redo only give a table that you've had, and leaving a field afterward changes nothing.**

- Only tested: every field is typed in, stepped, left, undone and redone in shuffled orders, and
  compared with a list of past tables.

**A drag or an arrow key moves only the set that you hold.**

A press on a leg or a column holds that one. A press that's only inside rings holds whichever of
their posts has the nearest edge. A click gives the arrow keys to the post that it held.

A move straight along or across leaves the other distance alone, unless the post has to be pulled back
under the top. Mirrored posts join and part at the middle. One that has no mirror image in the direction
that it moves goes by the usual steps, of 1 cm or 1/2 in, there as anywhere else.

- Proved: of the posts whose rings a press is in, one that it's on is chosen, if there is one.
- Proved, for one distance, before a post is pulled back: it stays as it is if the move has no part in
  its direction. A post with no mirror image that's sent a step or more ends within half a step of there.
- Only tested: finding those rings and the point that was pressed, choosing the nearest edge, and
  that the chosen set alone moves, by what the pointer or the key asked for. Crowded posts are pressed
  all over, by mouse and by touch, and generated sets are moved, joined and parted near the middle.

**Checked as it runs:** a design from a link or from storage has to be within the fields' limits, and
have square ends if it has end leaves, or it's turned down.

## What it assumes

The brief leaves these open.

- The top has square or half-round ends. Its leaves are all one width.
- **Whatever holds a leaf on isn't checked.** A leaf on an end is taken to be as rigid as the top.
- Elbow width is measured along the edge, so it follows a curve. On a square top, a place also
  reaches 30 cm in, so two people can't share a corner. Someone at an end sits off center if that
  gains a seat.
- Knees may touch a leg, but not straddle one. They aren't checked against other people's knees,
  an apron, or a pedestal's feet, which lie on the floor.
- Legs and columns are square. A leg meets the floor with half its thickness.
- The table is rigid and 75 cm high, and a lean is one load straight down on the very edge. Nothing
  checks that the slides will carry the ends without sagging.
- Its weight is that of the top, the leaves that are in it, the legs, the columns and the frame. A
  post that overlaps an earlier one isn't weighed, which can only make the table seem less steady.
  Each leaf's weight acts where it hangs, and the frame's at the middle of the closed top. When one end
  has more leaves, a symmetrical table's posts are weighed at that middle too, even if they overlap.
- A cubic meter of oak weighs 750 kg, walnut 610, cherry 560, maple 700 and pine 420.

## Known limits

- Links that are opened at the same moment may not all be listed under Examples.
- An example keeps the hard lean and the room for each person, even if they came from a link.
- A suggestion may change the number of legs, or overlap pedestals' feet, without saying so. A leg is
  pulled back under the top with no message.
- On a tablet or a phone, a grip or the plan's edge can hide part of a label.

## The code

It's all in site/src. The rules have no vars or views: `design` is opened to a `layout`, `stretches`
and `curves` find where knees are clear, `fitting` proposes chairs there, `seating` and `knees` judge
them, `tipping` finds the easiest edge, and `report` does that for every way. `collisions` finds the
legs that meet. `units` reads and shows sizes, with `tape` for fractions. `dragging` says what a press
holds and where it goes. `studio` holds the page's state, `app` arranges its views, and every field
that's typed in is the `EntryInput` in `fields`. `square_rule`, `standing` and the spec functions in
`collisions` say what the claims mean, and `plain_rounds`, `plain_squares` and `plain_slides` are the
tests' models. They repeat the code's geometry on purpose, so don't merge them with it. Lengths are
whole twentieths of a micrometer, so that half of any size that can be typed is whole too.
`old_design` reads the three earlier forms of saves and links. Tipping still rounds to tenths of a
micrometer, as it did for them, so that they keep their loads.

The page uses Stet's look, icons, tabs, menus, toasts, shortcuts and undo. It leaves out
extra/data_table, since the lengths are tabs with pictures and the ways are a row of at most four
buttons, and extra/zoomable, since the plan always fits, and drags and arrow keys on it move the legs.
