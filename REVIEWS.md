# Reviews

## 2027-01-09, at 503b38b

I drove the built page in Chromium, at 1280 and 390 pixels. **I found three bugs, all in editing and
showing sizes, and none in the seats or loads of a given design.**

- 900 generated designs (3,282 ways) against a separate model of seats and loads. It differed only
  where knees exactly touch a leg on a round end, which it can't find, and in the loads of tables whose
  posts overlap, which README.md explains.
- 450 of those as the last version saved them, which gave the same tabs and warning in both versions.
- 28 odd entries in an inch field, the labels of 110 tables in sixteenths, and the page count of 24
  crowded printouts on Letter and A4.
- Links from a subfolder, earlier saves, full storage, undo, drags, suggestions on every example, and
  the smallest and largest tables. The slowest suggestion took 3.6 s.

### Bugs

**1. Ctrl+Z in a field gives a size that the table never had, or changes a different field.**
README.md says that it "undoes a change, or in a field just the typing".

- Take a square 160 × 80 cm top with no leaves, on one 10 cm column. Choose inches, and an elbow width
  of 21. Closed length shows "≈63", and it seats 5. Type 70 there, and press Enter, Ctrl+Z and Tab.
  It should be "≈63" and seat 5 again. The field does show "≈63" until the Tab, and then becomes
  exactly 63 in, **which seats 6**, and is saved.
- Open Farmhouse, in centimeters. Type 5 for Thickness, and press Enter. Click Closed length, press the
  up arrow, and then Ctrl+Z, and click the page's heading. The length should go back to 180, or nothing
  should change. Instead it stays 181, and **Thickness goes back to 3**, and is saved. In inches, a
  second Ctrl+Z does the same after a refused entry, or after a decimal that's shown as a fraction.

**2. On a laptop, a field cuts off a long fraction.** The ticket says that "the longer numbers must be
readable in full on a laptop". This needs scroll bars that take up room, as Chromium's do on Linux. I
saw it at 1280 and 1440 × 800, and not with them hidden, or on a phone.

- Choose inches, and open Five-leg banquet. From midline should read "≈14 15/16", and reads
  **"≈14 15…"**. Company boards' From middle, "≈19 11/16", is too long as well.
- In the ticket's case 1, type "72 9/16" for Closed length. From joint reads "≈32 11…".
- A Closed length of 120.95 reads "≈120 15…".

**3. A lone pedestal near the middle moves the wrong way.** On Round pedestal, type 8 for From joint, and
clear "At both ends", which leaves one column that's 8 cm to the right.

- Focus it on the plan, and press the right arrow. It should go right, to 9. It jumps **left, to 0**.
- The down arrow, or a drag straight down, should leave From joint at 8. Each sets it to 0.

### For the owner to decide

I tried each of these. Some are choices that README.md already gives.

1. **Should the page say what shape a pedestal's feet are?** It takes them to reach the four corners of
   Feet along × Feet across, as the plan draws them, and no field says so. Round pedestal with no leaves
   has feet of 60 × 60 cm, and is steady to 55 kg. By hand, a real cross that's 60 cm from toe to toe
   tips at about 30 kg, which is less than a hard lean.
2. **Should a suggestion avoid feet that overlap?** On the table that the page opens with, "Find a
   better place" makes two pedestals 26 cm apart, with feet 60 cm long, and says only "It's now steady
   at every length". Feet that reach 15 cm past the top, under the chairs, cost no seat either.
3. **Should people's knees be kept apart?** Farmhouse at 60 cm wide seats people face to face, and their
   knee spaces overlap by 10 cm, with no warning.
4. **Should a sheet say that sagging and a leaf's fixings aren't checked?** Farmhouse with six 100 cm
   leaves has 7.6 m between its legs, and is "Steady at every length". The sheet says only that the
   loads are for a rigid table.
5. **Should the page warn when it can't keep a table?** With the browser's storage full, an edit shows
   no message, and is gone after a reload. And an edit in a tab that's still open from the last release
   silently replaces a table made in a new tab, which then isn't under Examples.

Two small things: clicking the tab that's already chosen doesn't bring back its best way, and on a phone
the end of a long table's tipping label can be clipped by up to 5 pixels.

## 2027-01-09, at 977fc58

A second review of the same code, in Chromium, which looked where the first didn't. **I found three
more bugs, in dragging, links and labels, and none in the seats or loads.** I didn't try the first
review's three again.

- 3,400 random edits, drags, suggestions, undos and redos. Undo and redo always gave the right design,
  and at every third step the fields, tabs, warning and sheets matched a page that was freshly loaded.
- 4,400 sheets from those, measured as drawn. No knee space had a leg in it, the chairs matched the
  heading, and the lever's figures balanced.
- 13 buttons and drags with an entry that was typed but not yet entered, which all took it first.
- Touch and pinch, screens from 320 to 1280 pixels wide, printing in dark mode, and odd titles.
- Two tabs, Back and Forward, damaged links, plain HTTP, blocked storage, and 22 replaced tables.

Not tried: a real phone, another browser, or Ctrl+P while an entry is still being typed.

### Bugs

**1. Dragging a leg moves a different set of legs, if one stands near it.** Open Farmhouse, press
"Add legs", and choose the "No leaves" tab. The blue legs are 80 cm from the joint and the new dark
ones 72, and they don't overlap. Press the very middle of the front right blue leg, and drag it left.

- The blue legs should move, since that's what was held. They stay at 80, and **the dark ones move**,
  and are saved: to 42 after 60 pixels with a mouse at 1280 wide, and to 36 after 30 by touch at 390.
- By touch, the whole of the blue leg is inside the dark one's ring. It happens with end leaves too,
  where choosing another length doesn't part them.

**2. Links that are opened together drop tables from Examples.** README.md says that Examples lists the
last 20 that were replaced, and each tab says "Earlier ones are under Examples". Copy links to two
tables titled A and B. Title a third "Mine", and open both links at once in new tabs, as opening a
folder of bookmarks does.

- One should be open, with the other and Mine under Examples. In 7 of 15 tries **the other was neither
  open nor listed**. With three links, one or two were missing in 12 of 15.
- Mine was kept every time, and a missing table can be had again from its link.

**3. On a phone that's held sideways, or a tablet, the grips cover the end leaves' labels.** The ticket
says that the numbers "must be readable in full on a laptop and a phone". Open its case 5 on a touch
screen of 844 × 390, or 820 × 1180, with 2 leaves showing.

- Each end should read "1 × 18 3/8 in". The left grip covers **part of the count**, most of it on the
  phone, and the right one covers the end of "in". They're clear on a phone that's upright.

### For the owner to decide

1. **Should a link's hard lean and room for each person carry over to the examples?** Open a link whose
   lean is 20 kg, and then choose Round pedestal. It's now "Steady at every length", though it tips at
   31 kg and is warned of with your usual 40. The warning does give the lean, but nothing says that it
   came from the link, and README.md doesn't say that an example keeps these.
2. **Should a suggestion say when it changes the number of legs?** On Five-leg banquet, "Find a better
   place" for the middle leg makes it two, so the table has six. The message is only "Moved. It seats
   as many, and is harder to tip."
3. **Should the page say when it pulls a leg back in?** On Five-leg banquet, type 55 for From joint, and
   then 20 for From midline. A leg fits there, but From joint is left at "≈49.5", with no message. The
   first entry also changed From midline, from 38 to "≈34.1".

The first review's fifth question says that full storage shows no message. For me, both full and
blocked storage showed "Your changes couldn't be saved on this device."

Two small things: a double click on Remove takes away two sets of legs, which Undo brings back. And on
a phone, Round pedestal at 200 cm wide loses the end of "Tips at 36 kg", and the top of "290 cm".
