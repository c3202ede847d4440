# Table Legs and Knees

This planner tells a furniture maker how many people an extending dining table will really seat, and
whether someone who leans on it could tip it. You draw the top and its leaves, which are the boards
that lengthen it, and place the legs or pedestals. For every number of leaves, the planner fits
chairs around the legs, finds the edge that tips most easily, and prints a seating drawing.

## Running it

The planner is a web page with no server. It's written in Stet, whose pages are experimental, and it
has been tried only in Chromium.

    stet run --watch    # serves the page at http://127.0.0.1:8080
    stet test           # runs the tests, and with --scripts measures the fields in Chromium
    stet prove          # proves the claims
    stet release        # writes the site to site/dist

## An example

1. Open the page for the first time. It shows a round table that's 120 cm across, with one pedestal
   and two leaves. The headline is "Seats 6 to 9", and each length has a tab:

       No leaves · 120 cm    6 seats    Tips at 55 kg
       1 leaf · 165 cm       7 seats    Tips at 38 kg
       2 leaves · 210 cm     9 seats    Tips at 31 kg

2. Read the warning, which is "A lean could tip it". A *hard lean* is someone pushing down on the
   edge to get up, and a table is *steady* if that doesn't tip it. The warning goes on:

       It's at its worst with 2 leaves, when 31 kg on the right end tips it. A hard lean is 40 kg.

3. The pedestal's feet are too short for the open table. Type 80 in **Feet along**, and press Enter.
   The warning becomes "Steady at every length". No seat is lost, and the tabs now tip at 55, 63 and
   48 kg.
4. Type "For Ada" in **Title on each sheet**, and press Enter and then **Print**. You get three
   sheets with that title, from "Seats 6 with no leaves" to "Seats 9 with 2 leaves".

## Planning your own table

1. Pick a table from **Examples**, and choose **cm** or **in**. Type the sizes of the top and its
   leaves, or drag their dimension lines.
2. Say where the **Leaves go**. They go in the middle, where the top parts, or at the ends, which
   take up to three each. A *way* is how some of the leaves are put in, such as "(0 left, 2 right)".
3. Drag the legs and pedestals, or move them with the arrow keys, and say which travel with the
   ends. They come in mirrored sets, so a pedestal that's pulled off the joint becomes a pair.
   **Find a better place** tries a grid of places for one set.
4. Choose a length's tab to see its chairs, the seats that its legs cost, and why it tips where it
   does.
5. Print the sheets, or press **Copy link** for a link that holds the whole design. The browser
   keeps the open design too, but a stored link is how to keep one for good.

## What is proved, and what is only tested

The proofs cover the results of every design, and the tests only the designs that they try. What the
page draws, says and prints is only tested, as are its forms, undo, saving, links and most of
dragging. No proof rules out a panic.

These are the main rules, and the [fine points](#fine-points) have the rest.

**A seat is counted only if it has its full elbow width, and no leg stands in its knee space.**

- It's proved that each way has every leg and column of the design and no others, at full size, and
  that each has traveled or stayed as it should.
- It's proved that any two counted seats are at least an elbow width apart along the edge, both ways
  round, and that the edge is as long as the top's sizes make it, to about 0.001 mm.
- On a square top, it's proved that every seat has its own place on the top, which overlaps no
  other, and that no part of a leg or a column is inside its knee space.
- With round ends, the knee spaces are proved clear of all but the outer 0.004 mm of a leg or a
  column, which allows for rounding. Where a chair is and which way it faces are only tested,
  against an exact model that lets a leg in by 0.01 mm at most.

**A table gets the most seats that the rules allow, at every length and in every way.** A chair
counts if its knees fit at just one spot, and doesn't if they're a millimeter short of room.

- That the search finds the most is only tested, against an exact model of each shape of top.
- On a square top, it's proved that a chair that's found, and has its room, is only turned down if
  it's too near one that's counted.

**Every number of leaves, from none to all, gets its own result.**

It's proved that there's a result for every way that the table can take, and for no other. Each is
seated, weighed and tipped on a top that's longer by just its leaves. That the page shows and prints
them all is only tested.

**The tipping warning always uses the worst of every way, whether it's showing or not.**

- It's proved that the warning has the load and the verdict of the way with the smallest load, and
  that no lighter load than a way's own tips it, wherever on the top it's put. So a steady table
  takes a hard lean in every way.
- That proof takes **a pedestal's feet to reach all four corners** of Feet along × Feet across. A
  round base of those sizes, or a cross whose feet point along and across, can tip at a much smaller
  load. The page says so by each pedestal's fields, and on every sheet of a table that has one.
- It also takes the table's weight and its center as they were found. Finding them is only tested,
  against a cutting list.
- It's only tested that a load is no lower than it need be, and that the edge which is named is the
  easiest.

## What it assumes

- The top has square or half-round ends. Its leaves are all one width.
- The table is rigid, end leaves and all, and 75 cm high. A lean is one load straight down on the
  very edge. **Nothing checks whatever holds a leaf on,** or that the slides will carry the ends
  without sagging.
- Legs and columns are square. A leg meets the floor with half its thickness.
- Elbow width is measured along the edge, so it follows a curve. On a square top, a place is an
  elbow width across and reaches 30 cm in, so two people can't share a corner. Someone at an end
  sits off center if that gains a seat.
- Knees may touch a leg, but not straddle one. They aren't checked against other people's knees, an
  apron, or a pedestal's feet, which lie on the floor.
- A table's weight is that of the top, the leaves that are in it, the legs, the columns and the
  frame. Each leaf's weight acts where it hangs, and the frame's at the middle of the closed top.
- A leg or a column that overlaps an earlier one isn't weighed, which can only make the table seem
  less steady. When one end has more leaves, a symmetrical table's legs and columns are weighed at
  the middle of the closed top, even if they overlap.
- A cubic meter of oak weighs 750 kg, walnut 610, cherry 560, maple 700 and pine 420.

## Known limits

- Links that are opened at the same moment may not all be listed under Examples.
- An example keeps the hard lean and the room for each person, even if they came from a link.
- A suggestion may change the number of legs, or overlap pedestals' feet, without saying so. A leg
  is pulled back under the top with no message.
- On a tablet or a phone, a grip or the plan's edge can hide part of a label.

## Fine points

### Leaves at the ends

- Switching to the ends shares the leaves evenly, and an odd one goes right. Switching back adds
  them.
- With end leaves nothing travels, and legs are measured from the middle of the closed top and keep
  their places under it. Which of them traveled is remembered for switching back.
- End leaves need square ends. Choosing Round puts them in the middle, as part of the same change.

Middle leaves have one way for each number, and end leaves may have several. Each number has one tab
and one sheet, which show its best way, and the headline counts those ways' seats.

- A steady way beats one that isn't. Between steady ones more seats wins, and then the greater load.
  Between others the greater load wins. A tie goes to more leaves on the right.
- If the best way is steady and another of that number isn't, its tab and sheet say "Another way
  tips".
- If ways tie for the worst, the warning names the fewest leaves, and then the most on the right.

Those three rules are proved of the results, with one best way for each number, in order. The next
two are only tested.

- On a symmetrical table, mirrored ways tie.
- Where a number has several ways, they're listed by the plan and on the sheet. Choosing one shows
  its plan and reasons, and changes no tab, sheet or warning. The plan goes back to the best way
  when a length is chosen, the leaves are changed or another table is opened. A drag keeps the way
  that it began with until it's over.

### Collisions

Legs that collide are warned of, on screen and on every sheet. Two legs or columns collide if they
overlap while the table is closed, or at any point as it slides open, even if they're of one
mirrored set. Touching is fine. With end leaves nothing slides, so they only collide where they
stand. **Pedestals' feet aren't checked,** against each other or against legs.

The warning says that the table can't be built, or gives the fewest leaves that it can't take. Every
length's plan has a cross behind each leg that collides at any point. The design is still accepted,
and keeps its seats, loads and tipping warning.

It's proved that all of these collisions are found and no others, with the right legs and the right
number of leaves. The warning's words and the crosses are only tested.

### Moving legs

A *post* is a leg or a column. One that would stick out from under the top is pulled back in. A
pedestal's feet may reach past the top. It's proved that pulling them in leaves them all under the
closed top, and moves none that was under it already. It's only tested that this is done after each
change, and that they stay under the top as it opens.

A drag or an arrow key moves only the set that you hold, and Escape calls off a drag.

- A press on a post holds that one. A press that's only inside rings holds whichever of their posts
  has the nearest edge. A click gives the arrow keys to the post that it held.
- A move straight along or across leaves the other distance alone, unless the post has to be pulled
  back.
- Mirrored posts join and part at the middle. One that has no mirror image in the direction that it
  moves goes by the usual steps, of 1 cm or 1/2 in, there as anywhere else.

Of the posts whose rings a press is in, it's proved that one that it's on is chosen, if there is
one. For one distance, before a post is pulled back, it's proved that the distance stays as it is if
the move has no part in its direction, and that a post with no mirror image that's sent a step or
more ends within half a step of there. The rest is only tested.

### Suggestions

**Find a better place** puts steadiness before seats, which it adds up over every length's best way.
So one length may lose some, and they may be given up even for a table that still isn't steady. If
any length loses a seat, the message has every length's count, as in "Seats go from 6, 7, 9 to 4, 4,
9." Collisions play no part in the ranking, so a set that already collides stays where it is unless
a clear place ranks higher.

- It's proved that a steady place beats any that isn't, and is never beaten by one with fewer seats
  in all. If neither is steady, the one that tips more easily never wins.
- It's proved that no place is tried where the set would collide, and that the sentence about seats
  is made just when a length loses one.
- It's only tested that more seats wins between steady places, that the best place is the one
  suggested, and that the comparison and the message are given the right seats and loads.

### Typing a size

Sizes are read to a millimeter, or to a sixteenth or a thousandth of an inch, and are held exactly.
A field takes a decimal point or a decimal comma. In inches, a length also takes a fraction, as in
"72 1/2", "72-1/2" or "13/16", so a phone brings up its full keyboard. Centimeters and weights take
no fractions.

- A fraction is in halves, quarters, eighths or sixteenths, and is less than one. It needn't be in
  lowest terms. Spaces don't matter around the entry, or between the whole number and the fraction,
  even beside a hyphen. Anything else is refused.
- A size gives the same table as a fraction or as a decimal, such as 38.4375. Any decimal that isn't
  a whole number of sixteenths is read to a thousandth.
- An entry, even a fraction, has to be within the limits as the field's message gives them. So a
  thickness of 3 15/16 is past 3.9, though 10 cm is shown as "≈3 15/16". One that's then just past
  the true limit, such as a width of 23.6 in, gives the limit and so keeps its "≈".
- Typing a plain number or a fraction sets that size, even over the same digits. An arrow key steps
  from the number that's shown, and visiting a field changes nothing.

It's proved that a numerator and a denominator are taken just when they make such a fraction, and
keep its value. The rest is only tested.

### Showing a size

A size that's shown without "≈" is exactly the size that was seated. A size or a table's length has
"≈" just when its number is rounded, so 160 cm is "≈63 in" and 127 cm is "50 in".

- In inches, they're shown to the nearest sixteenth, in lowest terms, and a tie goes up. So 71.96 is
  kept, and shown as "≈71 15/16".
- Weights, the lever's arms and the limits in a field's message are never marked, and are never
  fractions.
- Loads are shown rounded down, so one that's over a hard lean by too little to show is called "only
  just steady".

The rounding to a sixteenth and the lowest terms are proved, and so is that a whole number of
sixteenths isn't changed. The mark and the text are only tested, as is that long numbers can be read
in full on a laptop, a phone and a sheet, and in every field from 320 to 1920 pixels wide.

### Undo

Undo and redo only give a table that you've had, and leaving a field afterward changes nothing.
Ctrl+Z does what **Undo** does, and Ctrl+Shift+Z what **Redo** does, in a field too. But if the
field has typing that hasn't been entered, Ctrl+Z takes back all of that typing and nothing else,
and Ctrl+Shift+Z does nothing. Enter, an arrow key's step or leaving the field enters it, even if
it's then refused. All this is only tested.

### Saves and links

- **Examples** also lists the last 20 designs that were replaced, as by a link or an example.
- A link carries the units that were showing when it was copied, and opening it switches the page to
  them. An earlier link that has no units still opens, and leaves them alone, as does a damaged one.
- An earlier link or save keeps its sizes, seats and loads. One from before end leaves has middle
  ones.
- A design from a link or from storage is damaged, and is turned down, if it's outside the fields'
  limits, has more than three leaves at an end, or has end leaves on a round top.

That last rule is checked each time that a design is read, and the others are only tested.

## The code

It's all in site/src, where `leaves` is all that a table takes, a `leaf_count` is a number of them,
and an `outcome` is one way's result.

- The rules have no vars or views. A `design` is opened to a `layout`, `stretches` and `curves` find
  where knees are clear, `fitting` proposes chairs there, and `seating` and `knees` judge them.
  `tipping` finds the easiest edge, and `report` does all that for every way.
- `mirrored_ways` and `earlier_loads` hold the loads' two special cases, and `old_design` reads
  earlier saves and links.
- `entries` reads what's typed in `fields`, and `units` shows sizes and says how they're held.
- `studio` holds the page's state, and `app` arranges its views. The `board` and the `sheets` share
  one `plan`, whose labels are placed by `label_room`. `grips` hears presses and keys, and
  `dragging` says what they do.
- `square_rule`, `standing` and the other spec functions say what the claims mean, and
  `plain_rounds`, `plain_squares` and `plain_slides` are the tests' models. They repeat the code's
  geometry on purpose, so don't merge them with it.
- Tests are in files that are named for their subjects, and share the steps in `page_steps`.
  `readme.tests` runs the example above.

The page uses Stet's look, icons, tabs, menus, toasts, shortcuts and undo. It leaves out
extra/data_table, since the lengths are tabs with pictures and the ways are a row of at most four
buttons. It leaves out extra/zoomable, since the plan always fits, and drags and arrow keys on it
move the legs.
