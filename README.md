# Cocoa Shade Tree Plan

This page is for a chocolate maker's sourcing team and a grower who sit down together to plan a
replanted cocoa plot. They place cocoa, quick bananas and slow timber on a map. The page grows those
trees for twenty years, shows which cocoa has too much or too little shade, and proposes which
temporary trees to remove each year. It then prints a staking plan, a nursery order and a removal
calendar. It has no server, and keeps the plan in the browser.

## Try it

Run this in the project's folder, and open the address that it prints. It needs Stet and Node 22.15.

    stet run --watch

1. **Open the example plot.** A first visit opens it in year 5, and File → Load the example brings it
   back. It's 36 m × 24 m, and has 96 cocoa trees and 77 shade trees.
2. **Read a year's proposals.** With the year slider at 5, "This year" says "Remove 2 trees. Cocoa with
   too much shade falls from 12 to 10." It lists the bananas B2 and B10. The timeline under the map has
   64 removals in all.
3. **Keep a tree.** Click B2 in that list, and switch on "Keep this tree". Year 5 now proposes B10 and
   B12, and the timeline has 63 removals.
4. **Print.** Click Print. The nursery order says "193 plants in all, for 173 stakes." The calendar has
   "Year 5: remove 2 trees, with 53 left standing", and "Never remove: B2, B62, B63, B64".

For a real plot, choose File → Start an empty plot. Plant it, put in its old trees with "Already
standing", and correct the figures under Crowns, Targets and Plot. Keep any tree that the grower wants,
and give a harvest year to any timber that they mean to fell. The proposals are worked out again after
each change. Before any stake goes in, click "Fix the tags", under Field sheets, and then print.

## What's proved, in short

The three rules in SPEC.md are proved for every plan and every year:

1. A tree that the grower marks to keep is never proposed for removal.
2. A proposed removal never drops a cocoa tree below its minimum shade, in that year or any later one.
3. The shade trees that stand always equal the old ones plus those planted, minus those removed or
   harvested.

It's also proved that no two plants share a tag, and that the lists behind the three sheets have just
the right plants. The proofs take the shade model as given. Its arithmetic is only tested, and its
starting figures haven't been checked against a real plot. What the page draws and prints is only
tested too, as is nearly all that its clicks, keys, files and Undo do. The whole account is under
[What's proved and what's tested](#whats-proved-and-whats-tested).

## How shade is judged

- Everything that isn't old is planted in year 1, and its crown widens evenly to its full width.
- A crown's cover is full at the trunk, half at its edge, and gone at about 1.4 times its radius. Each
  crown blocks its share of the light that the others let through.
- A cocoa tree's shade is held to the target for its stage: seedling, young or bearing. It's judged to
  the nearest percent, as it's shown, so 19.6% meets a minimum of 20%.
- Click a cocoa tree to see its shade in every year, or a shade tree to see why it stays or goes. Play
  runs through the years.

## Which trees are proposed

A *removal* is one of the page's proposals, and never a harvest.

- Only a banana or a gliricidia that isn't kept is proposed, and only if it shades cocoa that has too
  much. Any trace of shade counts, even under 1%. One that does no harm stays for good.
- Every cocoa tree that it would shade, in that year or any later one up to year 20, must have that
  year's minimum without it. So cocoa that's already short loses no shade.
- In judging that, the removals that were proposed before it count as made, and all other trees as
  standing until their harvest, if they have one. So a banana stays if cocoa will need it once the
  timber has gone.
- Each year, bananas are considered before gliricidia, and within each, those that add the most
  excess shade come first. In year 1, all planned trees come before any old one. Tags have no say.
- A planned tree that goes in year 1 has a stake, so it's still ordered. Year 1's panel and the
  nursery order say how many there are, if any. "Leave them out" erases just those, and can be undone.

## Planting

- Choose a species, then click for one plant, drag for a row, or fill the plot. Plants are inside the
  plot, and at least 1 m apart.
- Fill replaces that species with a grid, slid to fit between what's there. Fill and Clear spare kept
  trees and old ones.
- Filling with cocoa never plants fewer than its grid for an empty plot would, less the spots that
  have no room.

## Kept trees

- Erasing, shrinking or placing an old tree asks first if it would take a kept tree, and gives the kept
  trees' tags. A no changes nothing. If another tab keeps more of them meanwhile, it asks again.
- A kept tree is never harvested. A year that's typed for one is turned down, marking a tree to keep
  cancels its harvest, and a notice says so each time.

## Old trees

- "Already standing" places one old tree for each click, to the nearest half meter, and opens its
  panel. A drag places none. It can be any shade species, or Other, for a forest or fruit tree. Cocoa
  can't be old.
- Placing one takes out the planned plants that are less than 1 m away, and names them by the tags
  that they had. One Undo reverses it all. Less than 1 m from another old tree, it's refused.
- It's moved, kept, erased and shrunk away as any tree is.
- A shade tree's panel switches it between planned and old, with the same tag, place, keep mark and
  harvest year. Switching to planned forgets its width. An Other tree is always old.
- Its width today is 1 to 40 m, and starts at its species' full width. An Other tree starts at 10 m,
  and has its own shade, which starts at 50%, and a name if it's given one.
- Year 1 has that width. Each later year adds the species' full width divided by its years to grow, up
  to the full width, with the total rounded down to 0.1 m. A wider tree stays as it is, as does an
  Other tree. Changes under Crowns never alter the width today.
- Old trees are never staked or ordered, and the counts under Plant leave them out. The staking plan
  shows them as landmarks, and lists them. The calendar gives each year's trees line by line, so that
  those with no stake can be found.
- They have dark outlines, with a ring round the trunk on the map, and a dark trunk from the side.

## Harvests

- A terminalia, mahogany or Other tree, planned or old, takes an optional "Harvest in year" in its
  panel: a whole number from 2 to 20. Emptying it cancels the harvest. Each change can be undone.
- The tree stands in every year before that one, and is felled at its start. So it has no part in
  that year's shade, even in the figure "before removals".
- A harvest is the grower's choice, so nothing holds it to the cocoa's minimum. It goes ahead even if
  it leaves cocoa short.
- The counts of proposed removals leave it out. "Shade trees so far" counts it as removed, and the map
  marks it as going and then as gone.
- That year's panel and the removal calendar list it under "Harvest", also if there's nothing else to
  cut. It's on the calendar just once.
- The year stays with the tree when it's moved or renumbered. It has no say in staking, ordering, Fill
  or Clear.

## Tags

- Each species has its own letter and numbering, which its old trees share. Other's letter is O.
- A plan starts as a draft, and so do the example, an empty plot and any plan that was saved before
  tags could be fixed. A draft's tags count from the northwest corner, so they change when the layout
  does, and each sheet says so.
- Once they're fixed, each plant keeps its tag, also when it's moved, and through reloads and files.
- A new plant takes the number after the highest that its species has had since the fixing, and
  several at once count from the northwest corner. Undo puts the numbering back.
- All of Fill's plants are new, even where one stood before, so their stakes need new tags.
- "Renumber the tags" asks first, and makes the plan a draft again. It and fixing can be undone.

## Saving and files

- The browser holds one plan at a time, so use File to save and open others. The page asks before it
  replaces any work.
- A plan that's read from the browser or a file is checked each time. It's refused if:
  - a plant is outside the plot, or too close to another.
  - it has old cocoa, or a planned Other tree.
  - a figure or a harvest year is out of its range.
  - a kept tree, cocoa or a temporary tree has a harvest year.
  - its fixed tags are incomplete, give one tag to two plants, or go past the highest number that it
    records.

## Typing figures

- A length is in tenths of a meter, with a decimal point or a decimal comma. A second decimal digit is
  taken if it's zero, so 2.50 is, and 2.75 and 1,000 aren't. The page writes counts as in 1,089.
- When a figure is turned down, a notice says what's allowed, and its field goes back to the plan's.
- A spacing stays in its field instead, marked, and no row or Fill plants anything until it's
  corrected. A click still plants one. Each species has its own spacing, until a reload.

## Keys

- On the map, the arrow keys move a cursor (3 m with Shift), Enter clicks, Space begins a drag, and
  Escape cancels it. A zoomed map follows the cursor.
- Otherwise Escape goes back to Select, and Ctrl+P prints the field sheets.
- Ctrl+Z undoes and Ctrl+Shift+Z redoes. In a field whose text hasn't been entered, they work on the
  typing instead, as far back as what the field had before.

## Mouse and touch

- A finger moves a plant only once it has tapped it, so that scrolling moves no other. A pointer that's
  beyond the plot's edge counts as on the edge.
- A tap or a sideways drag sets a slider, and it goes back if the touch turns out to scroll the page,
  or is interrupted.
- Entering a side changes the map's scale, so a click on the map that does so does nothing else. A tap
  may act first, where it was pointed.
- Two clicks or taps are a *pair* if the second begins within half a second and 40 pixels of the
  first's end. If a question has come or gone since the first began, the second does nothing, and nor
  does a third that pairs with it. The second also doesn't reach the map if the first entered a side,
  or was on something else, such as a notice. Keys are never held back.

## What's proved and what's tested

These are proved for every plan and every year. To *mark* a tree is to switch its Keep on or off. The
second column names the files that have the claims, which are in site/src/rules, apart from
site/src/app.stet. There, plot includes its part plot_edits.

| Rule | Claims |
|-|-|
| A tree that's marked to keep is never proposed for removal, and still stands in every year. Nor is timber, an Other tree or cocoa ever proposed. | thinning, forecast |
| Planting, filling and clearing lose no kept tree or mark, and filling and clearing no old tree. Resizing loses only the trees that fall outside. A moved tree takes its mark with it. Marking, moving and erasing change no other plant. | plot, layout |
| Placing an old tree takes out just the planned plants that are less than 1 m away, and is refused just when an old one is that near or it's off the plot. Switching a tree, or changing its figures, changes nothing else about it or any other plant. | plot, layout |
| An old tree has its width today in year 1, whatever is under Crowns. It then grows as given under Old trees, and never shrinks. | shade |
| A timber or Other tree stands in every year before its harvest year, with all its shade, and neither stands nor casts any from then on. With no harvest year, it stands in all twenty. No tree is harvested in any other year than the one that it was given. | forecast, shade |
| Only a terminalia, mahogany or Other tree that isn't kept takes a harvest year, and setting one changes nothing else about it or any other plant. Moving, switching, fixing the tags and renumbering leave the year as it is. | plot |
| The page asks for a yes before it erases a kept tree or drops its mark, and never hands a fixed tag to another plant.† Renumbering needs a yes. | app |
| The removals, taken together, never drop a cocoa tree below its stage's minimum, in their own year or any later one. A cocoa tree that's below its minimum in any year has lost no shade to any removal, that year's or an earlier one. Both allow for the shade that harvests take. | thinning, forecast, targets |
| The shade trees that stand are the old ones plus those planted, minus those removed or harvested, tree for tree, and in the count for each species. | forecast, tally |
| A tree is proposed only if it shades cocoa that had too much before that year's removals. A temporary tree that shades cocoa with too much stays only if it's kept, or if some cocoa needs it for its minimum, that year or later. | thinning, forecast |
| When a tree is said to be held back for a later year, that's the first year in which it's needed. A tree with a harvest year is said to stand, to go or to have gone, just as that year is still to come, has come or is past. | outlook |
| Each cocoa tree's shade figure is what the model gives for the trees that stand. It's too little just when it's under the minimum, and too much just when it's over the maximum. | stand, thinning, targets |
| Plants are inside the plot, and at least 1 m apart. | plot |
| Each plant has a tag, which no other plant has. Fixing changes no plant's tag, and neither it nor renumbering changes the layout or a mark. | tags, plot |
| While the tags are fixed, no edit changes a plant's tag, and a new plant's number is above all that its species has had. Fill's plants count as new, even where one stood before. Undo is left out: it puts the numbering back, so a tag that was printed can go to another plant. | plot |
| The staking lines have every planned plant once, at its place and with its tag's number, and have no other stakes, so none for an old tree. The "Already standing" list has just the old trees. | staking, runs, cutting, tags |
| The removal calendar has each year's proposed trees and each harvest exactly once, under its year, with its place and tag. No tag or place in either list belongs to any other plant, or to a kept tree. The "Never remove" list has just the kept shade trees. | cutting, staking, tags |
| The order has one line for each species that's planted, with a plant for every stake, plus spares that are rounded up. It counts no old tree. | order |
| Saving a file and the page's own Print each begin with the step that looks for another tab's changes. That it finds them is only tested. | app |

† These two aren't proved of marking, moving, renumbering, replacing the whole plan, Undo or Redo.

**Where the proofs stop:**

- They take the shade model as given, with its rounding to whole percents and the growth of a planted
  tree's crown. The proposals are safe by that model, but may not be the best possible set.
- They don't show that the page never stops with an error.
- They go by the saved plan. It's only tested that the panels show that plan's figures, that a tool
  acts on just what was pointed at, and that Undo brings back what was lost. So is telling a click
  from a drag or from the second of a pair, and a drag on a slider from a scroll. In the claims, any
  yes counts, meant or not.
- In a draft, what's proved of tags holds only for sheets that are printed from the same layout.
- The lists are proved as the rules work them out, and not as they're worded or drawn. Writing a line
  as "B9–B11" and "9 m to 15 m, every 3 m" is only tested, by reading the words back on random plots.
  So is showing each list whole, on a plan that's worked out by hand and on a large printout.
- That marks, fixed tags, old trees and harvest years outlast a reload, a file and Undo is only tested.
- Questions and notices are only tested: that the page asks just when kept trees would
  go and names the right ones, that it names what an old tree took out, and that "Leave them out"
  erases just the trees that its notice counts.
- The claims in app.stet rest on Stet's experimental model of a page. The two marked † cover only the
  edits that go through `open_plan.change`, so a new control should call that. Another claim lists the
  few that may call `open_plan.change_freely` in its place.

**Only tested:** the model's arithmetic, against hand-worked figures and a floating-point version;
just which number each new plant gets; which tree goes first, that planned trees come before old ones
in year 1, and that tags have no say in it; which reason is shown for a tree that stays; where rows and
grids go, and how many Fill plants; what each field turns down; saving, files, asking before a
plan is replaced, Undo and two tabs; and all else that the page draws and does.
Printing is tested with Chromium's print styles. Its A4 pages have been looked at in a PDF, but not on
paper.

## Limits

- The starting crowns, spacings and targets aren't field data. They're plausible figures, tuned so
  that the example thins sensibly. Neither they nor the shade model have been checked against a real
  plot.
- The proposals look ahead to year 20, so a late harvest can leave too much shade for years before
  it. The temporary trees that cocoa will need once the timber has gone stay all that time.
- Height, slope, seasons, neighbors' trees and deaths are left out. A banana stands, by its suckers,
  until it's removed.
- The sheets don't warn of a harvest that leaves cocoa short.
- Fill drops the harvest years of the trees that it replaces, and can put timber along the boundary.
- On a phone, a swipe from a tapped tree moves it.
- A pan or a pinch begins on bare ground, with Select or Keep, so on a crowded plot the zoom buttons
  are easier.
- A side is 10 to 100 m. On a full hectare at 3 m spacing, an edit takes under half a second, with
  40 old trees or none, or a little over a second if every banana has a 40 m crown. At 1 m it takes a
  few seconds, and Fill up to 20. A hectare's tags are tiny on the printed map, so go by the tables.
- A page break can part a printed year from its trees.
- The browser's own Print, from the Plan screen, gives no field sheets.
- Stet's pages are experimental, and this one has been tried only in Chromium.

## The code

    stet test           # runs the tests, which need Chromium too
    stet prove          # proves the claims
    stet release        # writes the site to site/dist

| In site/src | What's there |
|-|-|
| rules/ | Plain functions and their claims. A figure's range is written once, on its type, and figures.stet puts it in words. |
| state/ | The vars and what changes them. open_plan is the plan, and shown_year is the year on show. |
| views/ | What draws the page. Anything that's typed in uses a field from fields.stet. |
| testing/ | What the tests share: hand-worked plans, driving the page, and reading it back. |

A file's own tests are beside it. Those that span several files are at the top of site/src, named for
their subject, such as harvests.tests, spacings.tests and typing.tests. app.tests runs the example
under Try it.

It uses Stet's look, icons, data_table, zoomable, undo, tabs, dialog, toasts, menus, tooltips,
shortcuts, range_slider and uploads' file button. It leaves out panes, since the side columns have
nothing to gain from resizing, and have to stack on a phone. The calendar has a table for each year in
place of data_table's groups, which fold and could hide trees from a printout.
