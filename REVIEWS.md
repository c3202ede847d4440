# Reviews

## 2027-01-09, at 503b38b

I drove the built page in Chromium, at 1280 and 390 pixels. **I found three bugs, all in editing and
showing sizes, and none in the seats or loads of a given design.**

- 900 generated designs (3,282 ways) against a separate model of seats and loads. It differed only
  where knees exactly touch a leg on a round end, which it can't find, and in the loads of tables whose
  posts overlap, which README.md explains.
- 450 of those as the last version saved them, which gave the same tabs and warning in both versions.
- 28 odd entries in an inch field, the labels of 110 tables in sixteenths, and the page count of 24
  crowded printouts on Letter and A4.
- Links from a subfolder, earlier saves, full storage, undo, drags, suggestions on every example, and
  the smallest and largest tables. The slowest suggestion took 3.6 s.

### Bugs

**1. Ctrl+Z in a field gives a size that the table never had, or changes a different field.**
README.md says that it "undoes a change, or in a field just the typing".

- Take a square 160 × 80 cm top with no leaves, on one 10 cm column. Choose inches, and an elbow width
  of 21. Closed length shows "≈63", and it seats 5. Type 70 there, and press Enter, Ctrl+Z and Tab.
  It should be "≈63" and seat 5 again. The field does show "≈63" until the Tab, and then becomes
  exactly 63 in, **which seats 6**, and is saved.
- Open Farmhouse, in centimeters. Type 5 for Thickness, and press Enter. Click Closed length, press the
  up arrow, and then Ctrl+Z, and click the page's heading. The length should go back to 180, or nothing
  should change. Instead it stays 181, and **Thickness goes back to 3**, and is saved. In inches, a
  second Ctrl+Z does the same after a refused entry, or after a decimal that's shown as a fraction.

**2. On a laptop, a field cuts off a long fraction.** The ticket says that "the longer numbers must be
readable in full on a laptop". This needs scroll bars that take up room, as Chromium's do on Linux. I
saw it at 1280 and 1440 × 800, and not with them hidden, or on a phone.

- Choose inches, and open Five-leg banquet. From midline should read "≈14 15/16", and reads
  **"≈14 15…"**. Company boards' From middle, "≈19 11/16", is too long as well.
- In the ticket's case 1, type "72 9/16" for Closed length. From joint reads "≈32 11…".
- A Closed length of 120.95 reads "≈120 15…".

**3. A lone pedestal near the middle moves the wrong way.** On Round pedestal, type 8 for From joint, and
clear "At both ends", which leaves one column that's 8 cm to the right.

- Focus it on the plan, and press the right arrow. It should go right, to 9. It jumps **left, to 0**.
- The down arrow, or a drag straight down, should leave From joint at 8. Each sets it to 0.

### For the owner to decide

I tried each of these. Some are choices that README.md already gives.

1. **Should the page say what shape a pedestal's feet are?** It takes them to reach the four corners of
   Feet along × Feet across, as the plan draws them, and no field says so. Round pedestal with no leaves
   has feet of 60 × 60 cm, and is steady to 55 kg. By hand, a real cross that's 60 cm from toe to toe
   tips at about 30 kg, which is less than a hard lean.
2. **Should a suggestion avoid feet that overlap?** On the table that the page opens with, "Find a
   better place" makes two pedestals 26 cm apart, with feet 60 cm long, and says only "It's now steady
   at every length". Feet that reach 15 cm past the top, under the chairs, cost no seat either.
3. **Should people's knees be kept apart?** Farmhouse at 60 cm wide seats people face to face, and their
   knee spaces overlap by 10 cm, with no warning.
4. **Should a sheet say that sagging and a leaf's fixings aren't checked?** Farmhouse with six 100 cm
   leaves has 7.6 m between its legs, and is "Steady at every length". The sheet says only that the
   loads are for a rigid table.
5. **Should the page warn when it can't keep a table?** With the browser's storage full, an edit shows
   no message, and is gone after a reload. And an edit in a tab that's still open from the last release
   silently replaces a table made in a new tab, which then isn't under Examples.

Two small things: clicking the tab that's already chosen doesn't bring back its best way, and on a phone
the end of a long table's tipping label can be clipped by up to 5 pixels.
