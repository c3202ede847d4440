# Table Legs and Knees

A planner for extending dining tables. It says how many people a table really seats, and where a
lean would tip it, with every number of leaves. It runs in the browser, with no server. It's written
in Stet, whose pages are experimental, and has been tried only in Chromium.

    stet run --watch    # serves the page
    stet test           # runs the tests
    stet prove          # proves the claims
    stet release        # writes the site to site/dist

## Using it

1. Start from an example. Type the sizes of the top and its leaves, or drag their dimension lines.
2. Drag the legs and pedestals, or move them with the arrow keys, and say which travel with the
   ends. They come in mirrored sets, so a pedestal that's pulled off the joint becomes a pair.
   **Find a better place** tries a grid of places, and puts steadiness before seats.
3. Choose a length to see its chairs, the seats that its legs cost, and why it tips where it does.
4. **Print** gives a sheet for every length. **Copy link** gives a link that holds the whole design.

The browser keeps one design, so bookmark a link to keep another. Ctrl+Z undoes a change, and
Escape calls off a drag.

## The rules

**A seat is counted only if it has its full elbow width, and no leg stands in its knee space.**

- Proved: any two counted seats are at least an elbow width apart along the edge, both ways round.
  No part of a leg or a pedestal's column is inside a counted seat's knee space. On a top with round
  ends, that leaves out the outer 0.004 mm of each face, so that rounding can't turn a touch into an
  overlap. On a square top, every counted seat has passed the checks that its place is on the top
  and overlaps no other.
- Only tested: the shapes that those claims are about. That's the length of the edge, where a
  seat's knee space and place lie, the two checks on places, and where the legs go as the top opens.
  With round ends, an exact model checks that no leg is more than 0.01 mm inside anyone's knee space.

**No seat is missed: a table gets the most seats that the rules allow, at every length.**

That includes a chair whose knees fit at just one spot, touching a leg or a column. Knees that are
short of room, even by a millimeter, don't count.

- Only tested: the search is compared with a plain walk round the table. With round ends, it's also
  compared with the exact model, and has to find chairs whose knees have legs pushed up against them.
- Open question: a square top has no allowance for rounding, so a size in odd eighths of an inch can
  lose it a chair that fits exactly. A 36⅛ in square on an 8⅛ in column, with 24 in elbows and knees
  14 in deep, gets 2 seats and not 4. The owner has asked that square tops stay as they are. Should
  they get the allowance too?

**Every number of leaves, from none to all, gets its own result.**

- Proved: there's one result for each number, in order. Each is seated and tipped on a top that's
  longer by just that many leaves.

**The tipping warning always uses the worst of them.**

- Proved: the warning has one length's own load, and no length has a smaller one. Its verdict is
  never "steady" if the load that was found for any length is no more than a hard lean.
- Only tested: finding each length's weight, easiest edge and load. They're compared with sums done
  by hand, and with a second model that tries a load all round the edge.

What the page draws, says and prints is only tested, as are its forms, dragging, undo, saving, links
and suggestions, and that a leg stays under the top. The proofs don't rule out a panic.

## What it assumes

The brief leaves these open.

- The top has square or half-round ends, and parts in the middle. Its leaves are all one width.
- Elbow width is measured along the edge, so it follows a curve. On a square top, a place also
  reaches 30 cm in, so two people can't share a corner. Someone at an end sits off center if that
  gains a seat.
- Knees may touch a leg, but not straddle one. They aren't checked against other people's knees,
  an apron, or a pedestal's feet, which lie on the floor.
- Legs and columns are square. A leg meets the floor with half its thickness.
- The table is rigid and 75 cm high, and a lean is one load straight down on the very edge. Nothing
  checks that the slides will carry the ends without sagging.
- Its weight is that of the top, the leaves that are in it, the legs, the columns and the frame.

## The code

It's all in site/src. The rules have no vars or views: `design` is opened to a `layout`, `stretches`
and `curves` find where knees are clear, `fitting` proposes chairs there, `seating` and `knees` judge
them, `tipping` finds the easiest edge, and `report` does that for every length. `studio` holds the
page's state, and `app` arranges its views.

The page uses Stet's look, icons, tabs, menus, toasts, shortcuts and undo. It leaves out
extra/data_table, since the lengths are tabs with pictures and not a table, and extra/zoomable,
since the plan always fits, and drags and arrow keys on it move the legs.
