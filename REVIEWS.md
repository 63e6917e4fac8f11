# Reviews

## 2027-01-08, of ab338c5

I drove the release build in Chromium, by mouse, touch and keyboard, at a laptop's, a tablet's and a
phone's size. Places are meters east, then south.

### Bugs, worst first

**1. Ctrl+Z after shrinking the plot puts the size back, but not the plants.**

- Input: in the example, under Plot, type 20 in "West to east (m)" and press Enter. The notice says
  "75 plants fell outside the plot. You can undo that." Press Ctrl+Z, and click "Field sheets".
- Right answer: the example as it was, with 173 stakes and 193 plants to order. The notice offers
  Undo, and README.md says that Ctrl+Z undoes. It does if you click elsewhere first.
- What it did: the field went back to 36.0, as if the shrinking were undone, and the plot became 36 m
  wide again. But the 75 plants stayed lost, with no further notice, and the order was 111 plants for
  98 stakes. Two clicks on the Undo button bring them back, but after a reload nothing does.

**2. A click on the map goes to the wrong tree while a new side is being typed.**

- Input: in the example, choose Erase. Under Plot, type 42 in "West to east (m)", without Enter. Point
  the mouse at the banana B24, so that the map reads "15 m east, 9 m south", and click.
- Right answer: B24 is erased, as it is after Enter, or else the click only leaves the field. A tool
  must never change a tree that wasn't pointed at.
- What it did: it erased B25, at (18, 9), and left B24, with no notice. Aimed at the banana B15, at
  (15, 6), it erased the cocoa C18. Keep marked B25 in place of B24. With 50 typed, "Already standing"
  aimed at (12, 9) put its tree at (16.5, 8), and took out C30. The map changes scale at the same
  moment, so it's easy to miss.

**3. After an interrupted touch, a target's slider shows a minimum that the plan doesn't use.** This
one is rare.

- Input: at a phone's size, under Targets, drag the Seedlings' minimum from 35% to 53%, and have the
  touch canceled, as a call or a system gesture does. I sent the cancel through Chromium's debugger.
  Then drag the maximum from 70% to 90%.
- Right answer: the panel shows the targets that the proposals go by, whether that's 35% or 53%, and
  the second drag sets the maximum to 90%.
- What it did: the panel went on saying "At least 53% shade" while the plan had 35%. The second drag
  then saved the 53%, and the maximum sprang back to 70%.

### For the owner to decide

These follow README.md or the ticket, but could hurt a grower. I saw each one.

- **A late harvest can cost years of too much shade.** Give the example's six timber trees harvest
  year 20. Then 60 of the 96 cocoa trees have too much in every year from 12 to 19, against 6 with no
  harvest. Nothing is proposed after year 6, since the cocoa will need those trees in year 20. Should
  the look-ahead have a limit?
- **The sheets don't warn of a harvest that leaves cocoa short.** With cocoa at (10, 10) and an Other
  tree at (7, 10) that's harvested in year 6, the cocoa has no shade for 15 years. The planner shows
  that, but the printed calendar doesn't.
- **A tree can be cut for a trace of shade.** Put cocoa at (10, 10), an Other tree at (8, 10) and an
  old banana at (13, 11). Year 6 proposes the banana and says "That eases the shade", but the cocoa
  has 47% before and after.
- **Undo lets a fixed tag be given twice.** Fix the example's tags, plant a banana at (0, 0), undo,
  and plant one at (36, 0). Both were B70, which matters if a sheet was printed in between.
- **Harvest years are easy to lose.** "Replace with a full grid" drops its species' years without a
  word. Clicking a tree twice with Keep drops its year too, with a notice. Whether a kept tree may be
  harvested is still an open question in README.md.
- **Fill can put timber along the boundary.** In the example, replace the mahogany with a full grid.
  That gives four trees, each 0.5 m from the east or the south edge.

### What I tried that held

- 80 random plans, with old trees, kept trees, harvests and random targets. I read the stakes, the
  order, the calendar and the yearly counts back from the page, and compared them with a model of my
  own. Their 2,333 removals and 660 harvests broke none of SPEC.md's three rules.
- Odd harvest years and spacings, the years also in German and French. Leaving a half-typed year by
  mouse and by finger. Pinching with each tool, and picking and moving on a zoomed map.
- Saving, replacing and opening the same file twice, with odd characters in its name. Files that were
  cut short, doubled or out of range. Full storage, and two tabs at once.
- The example and a hectare as A4 PDFs.
- A hectare with 9,801 plants. Fill and a reload each took about a second, and giving every banana a
  40 m crown took 4 s.
