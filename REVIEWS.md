# Reviews

## 2027-01-08, of ab338c5

I drove the release build in Chromium, by mouse, touch and keyboard, at a laptop's, a tablet's and a
phone's size. Places are meters east, then south.

### Bugs, worst first

**1. Ctrl+Z after shrinking the plot puts the size back, but not the plants.**

- Input: in the example, under Plot, type 20 in "West to east (m)" and press Enter. The notice says
  "75 plants fell outside the plot. You can undo that." Press Ctrl+Z, and click "Field sheets".
- Right answer: the example as it was, with 173 stakes and 193 plants to order. The notice offers
  Undo, and README.md says that Ctrl+Z undoes. It does if you click elsewhere first.
- What it did: the field went back to 36.0, as if the shrinking were undone, and the plot became 36 m
  wide again. But the 75 plants stayed lost, with no further notice, and the order was 111 plants for
  98 stakes. Two clicks on the Undo button bring them back, but after a reload nothing does.

**2. A click on the map goes to the wrong tree while a new side is being typed.**

- Input: in the example, choose Erase. Under Plot, type 42 in "West to east (m)", without Enter. Point
  the mouse at the banana B24, so that the map reads "15 m east, 9 m south", and click.
- Right answer: B24 is erased, as it is after Enter, or else the click only leaves the field. A tool
  must never change a tree that wasn't pointed at.
- What it did: it erased B25, at (18, 9), and left B24, with no notice. Aimed at the banana B15, at
  (15, 6), it erased the cocoa C18. Keep marked B25 in place of B24. With 50 typed, "Already standing"
  aimed at (12, 9) put its tree at (16.5, 8), and took out C30. The map changes scale at the same
  moment, so it's easy to miss.

**3. After an interrupted touch, a target's slider shows a minimum that the plan doesn't use.** This
one is rare.

- Input: at a phone's size, under Targets, drag the Seedlings' minimum from 35% to 53%, and have the
  touch canceled, as a call or a system gesture does. I sent the cancel through Chromium's debugger.
  Then drag the maximum from 70% to 90%.
- Right answer: the panel shows the targets that the proposals go by, whether that's 35% or 53%, and
  the second drag sets the maximum to 90%.
- What it did: the panel went on saying "At least 53% shade" while the plan had 35%. The second drag
  then saved the 53%, and the maximum sprang back to 70%.

### For the owner to decide

These follow README.md or the ticket, but could hurt a grower. I saw each one.

- **A late harvest can cost years of too much shade.** Give the example's six timber trees harvest
  year 20. Then 60 of the 96 cocoa trees have too much in every year from 12 to 19, against 6 with no
  harvest. Nothing is proposed after year 6, since the cocoa will need those trees in year 20. Should
  the look-ahead have a limit?
- **The sheets don't warn of a harvest that leaves cocoa short.** With cocoa at (10, 10) and an Other
  tree at (7, 10) that's harvested in year 6, the cocoa has no shade for 15 years. The planner shows
  that, but the printed calendar doesn't.
- **A tree can be cut for a trace of shade.** Put cocoa at (10, 10), an Other tree at (8, 10) and an
  old banana at (13, 11). Year 6 proposes the banana and says "That eases the shade", but the cocoa
  has 47% before and after.
- **Undo lets a fixed tag be given twice.** Fix the example's tags, plant a banana at (0, 0), undo,
  and plant one at (36, 0). Both were B70, which matters if a sheet was printed in between.
- **Harvest years are easy to lose.** "Replace with a full grid" drops its species' years without a
  word. Clicking a tree twice with Keep drops its year too, with a notice. Whether a kept tree may be
  harvested is still an open question in README.md.
- **Fill can put timber along the boundary.** In the example, replace the mahogany with a full grid.
  That gives four trees, each 0.5 m from the east or the south edge.

### What I tried that held

- 80 random plans, with old trees, kept trees, harvests and random targets. I read the stakes, the
  order, the calendar and the yearly counts back from the page, and compared them with a model of my
  own. Their 2,333 removals and 660 harvests broke none of SPEC.md's three rules.
- Odd harvest years and spacings, the years also in German and French. Leaving a half-typed year by
  mouse and by finger. Pinching with each tool, and picking and moving on a zoomed map.
- Saving, replacing and opening the same file twice, with odd characters in its name. Files that were
  cut short, doubled or out of range. Full storage, and two tabs at once.
- The example and a hectare as A4 PDFs.
- A hectare with 9,801 plants. Fill and a reload each took about a second, and giving every banana a
  40 m crown took 4 s.

## 2027-01-08, second review, of 65295b8

The code is the same as in the review above, so I looked where that one didn't: doing things twice,
scrolling by finger, refused figures, and page breaks. I drove the release build in Chromium. Touches
were sent through its debugger, and not on a real device.

### Bugs, worst first

**1. Double-clicking "Cancel" on the question about a kept tree erases another tree.**

- Input: in the example, in a 1366 × 800 window, choose Erase and click the kept banana B63, at
  (15, 21). The page asks "Lose 1 kept tree?" Double-click "Cancel".
- Right answer: all 69 bananas stay. README.md says "A no changes nothing", and the grower aimed at
  no other tree.
- What it did: it erased B47, at (24, 15), which the question had been hiding, and saved that with no
  notice. It did so with 40 to 300 ms between the clicks, and a plant went at each of six window
  sizes, three of them by a double tap. Undo brings it back, if someone notices before a reload.
- Other answers do the same. A double click on "Erase anyway" took B48 as well as B63. With "Already
  standing", one on "Cancel" put a 10 m Other tree at (23, 15). One on "Replace", after "Start an
  empty plot", left a cocoa tree on the empty plot.

**2. Scrolling by finger can change a shade target, and so the removals.**

- Input: in the example, on a 390 × 800 phone or an 820 × 1100 tablet, open Targets and scroll to the
  foot of the page. Put a finger on Bearing cocoa's slider, four fifths of the way along and well
  clear of both thumbs. Swipe straight down, to scroll back toward the map.
- Right answer: the page scrolls, and the target stays at 20–40%. Scrolling shouldn't edit the plan,
  as README.md already says of plants.
- What it did: the page scrolled, and the maximum became 80%. The proposals fell from 64 trees to 24,
  with none after year 5. The slider shows the new figure, but there's no notice, and it outlasts a
  reload. Unlike bug 3 above, this takes only an ordinary swipe, and the plan itself changes.

**3. A finger plants a row at 3 m while the spacing reads 2.50.**

- Input: on an 820 × 1180 tablet, start an empty plot. Type 2.50 in "Spacing (m)", and drag a finger
  from (1, 5) to (35, 5).
- Right answer: 14 cocoa trees at 2.5 m, or else word that 2.50 isn't taken, since README.md allows
  just one digit after the point. The field shouldn't show one spacing while the row gets another.
- What it did: it planted 12 trees at 3 m, with no notice, and the field still read 2.50. It was the
  same with 2.75, 3,25 and 60. "This isn't valid" comes only once the field is left, and doesn't say
  that the row got another spacing.

### For the owner to decide

I saw each of these.

- **Fill goes ahead when its spacing has just been refused.** Fix the example's tags, type 2.50 as the
  cocoa's spacing, and click "Replace with a full grid". The page says "This isn't valid", and still
  replaces the cocoa at 3 m, so C1–C96 become C97–C192. Should it stop? Should 2.50 be taken?
- **On a phone, swiping to a tree's panel can move the tree.** At 390 × 700, tap T3, whose panel opens
  below the screen's edge. A swipe up from that tree moved it 18 m, to the north edge. A swipe from
  another tree closed the panel and didn't scroll. One from below the map works.
- **A printed year can be parted from its trees.** In the example on A4, page 4 ends with "Year 8:
  remove 2 trees", and page 5 begins with G1–G2 under no year. A sheet's later pages have neither the
  plot's name nor the draft warning, and "Never remove" is only on the calendar's last page.
- **The browser's own Print, from the Plan screen, gives the tools and the map,** and no field sheets.
  The page's Print and Ctrl+P give the sheets.

### What I tried that held

- 1,800 random clicks, drags, keys and typed figures, in 12 runs. The page never stopped, and its
  counts always matched the saved plan. Undoing everything gave the example, and redoing it all gave
  the last plan.
- Double clicks on a kept tree with Erase, on a removal's tag, and on Fill, Clear and "Fix the tags".
  Escape and Ctrl+Z in the middle of a drag, and Ctrl+Z and Ctrl+P while a question is open.
- Target thumbs that meet, or sit at 0% or 100%, and stages' first years at their limits, with Undo.
- Odd spares and crown widths, and a click on the map straight after a refused harvest year.
- Blocked storage and a damaged saved plan, which each get a notice. Files with a byte order mark or
  Windows line ends open. Empty, nested and UTF-16 files are refused.
- Printing in dark mode, and with a notice or the menu open. Fill on plots of 10 m × 100 m each way.
- A hectare with 2,178 plants of five species. A change of year or target took about 0.2 s.
