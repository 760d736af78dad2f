# Sanctuary Fence Designer

A web page for fencing a nesting area against rats, cats and rabbits. It chains each animal's jumps, climbs, reaches, digs and squeezes into ways past your fence at every spot that you've surveyed, draws them on a cross section, and lists the materials to buy. It has no server. It's written in Stet, whose pages are experimental, and has been tried only in Chromium.

    stet run --watch    # serves it at http://127.0.0.1:8080, and needs Node 22.15 or later
    stet test --scripts # runs the tests, some of them in Chromium
    stet prove          # proves the claims
    stet release        # writes the site to site/dist

## Using it

1. Under **Fence**, choose the height, mesh bands, hood, skirt and posts. Under **Spots**, add each place that you've surveyed, and under **Ground**, enter its name, position, slope and rocks. You can also drag the white dots, and Escape abandons a drag.
2. Under **Animals**, enter what adults and young can do. **The starting abilities and prices are examples, and not field data.**
3. Press **Over**, **Through** or **Under** to watch a route, and see each move beside the animal's limit. The page suggests changes that would close it, with their cost.
4. Shape the **Perimeter**, enter any taped lengths, and drag the spots' markers along it. Enter your supplier's rolls and prices, and download or print the **Materials**. A printout is light, even from a device in dark mode.

A field that refuses a figure keeps the last one, and says what it takes. The browser keeps one design for all its tabs, though a crash may lose the last minute, and **Save** and **Open** move it as a file. So opening a file in one tab replaces the design in all of them. Any change can be undone, until the page is reloaded or another tab changes the design.

In both drawings, a press takes the dot, marker or corner that's in sight there, by mouse or touch. One that just misses takes the one whose edge is nearest.

In a field, Ctrl+Z and redo go through only what has been typed there since it took the focus, or since the page last wrote in it. What they bring is entered like any other typing. Outside a field, Ctrl+Z is the page's Undo.

## Spots

A design has 1 to 20 spots, each with a name, a position, a slope and rocks. They share the fence and the animals, and never change the materials. The badges, the score and each age's ways cover all of them, and say nothing of the ground between them.

- **A name** is trimmed, has 1 to 30 characters, and is unique. Characters are counted as Unicode code points, and names are compared exactly, so "Gully" and "gully" are two names. A file that breaks these rules is refused.
- **Add a spot** puts a level one last, with the first free name of "Spot 1", "Spot 2" and so on. It stands where a corner would be added on the first side without a spot, or else on A–B. Any spot but the only one can be removed.
- **A spot is on every side that passes within 5 m of it.** One that's on none is flagged "Off the fence line", and still counts. Sides without a spot are named beside the verdicts, and change no badge. Changing corners never moves or removes a spot.
- **A marker** in the plan is a diamond if anything gets in, and else a ticked square. Where it would cover a corner, a length or another marker, it stands aside, on a line from its spot's dot. Either can be dragged, and the plan takes in every spot, however far off.
- **One spot is shown at a time,** in the cross section and under Ground, and is chosen from the list or the plan. Pressing a way keeps it if the way is open there, and else shows the first spot where it is. Choosing a spot isn't saved, and isn't a step for Undo. If the shown spot goes, the next takes its place, or else the last.
- **A printout** has the shown cross section, and the list with every spot's position, slope and rocks. Its rows are numbered from 1, and each marker has its row's number.
- **A design from before there were spots** opens with its ground as "Spot 1", halfway along A–B.

## Taped lengths

A side is measured on the level, from corner to corner, unless a length is entered under **Taped**. That takes 0 to 30,000 m, with up to two decimals, and emptying it clears it. Taped lengths are saved with the design, and older designs open with none.

- **A taped side goes by that length** in its bays, the length of fence, the materials and the costs of suggestions. The plan's shape, the area and which sides a spot is on go by the corners.
- **A figure that's shorter than the side is on the level doesn't count,** since rolls and posts have to cover the full perimeter, and no line between two corners is shorter than that. It's kept, with a warning, and the side is treated as blank until the figure is put right.
- **The plan labels a taped side** like "58.4 m taped".
- **Each length in the plan is whole, and is nearest its own side.** It stands outside the fence if it can, and else inside, or turned upright. It's left out if its side is drawn no longer than a tenth of the plan's width, or if there's no room at any of five points along the side. Room means a place that's nearer that side than any other, and is clear of the plan's edge, the corners, the spots and the other lengths. It's judged at a phone's size of print, so every screen and a printout show the same lengths.
- **The Perimeter and the Materials each say to allow extra over hills.** Once any side is taped they name the others, and they go when every side is taped.
- **Moving a corner clears the taped figures of its two sides,** by typing or dragging, even ones that were too short to count. The page can't tell a corrected corner from a moved one. It names those sides and their figures, in a notice that stays until it's dismissed, and one Undo brings back the corner and the figures. A refused figure, an abandoned drag, or a corner that ends where it began clears nothing.
- **A taped length stays with its side** when other corners are moved, added or removed. Adding a corner on the side, or removing one of its own, clears it, since nobody has taped the new sides. The page says so, and Undo brings it back.

## What counts as a route

At each spot, a route begins anywhere on the ground within 5 m of the fence. Lengths are whole centimeters, and a move that's exactly at a limit succeeds. Walking outside, getting round a rock at one level, and getting down or up to the nests once it's past the fence, are always possible, and are drawn dotted.

| Move | Where it goes |
|-|-|
| Jump | From the ground or a rock's top, to a rock's top, a hold on a rock or the fence, or the lip, which is the hood's edge or else the fence's top. It may use its full height and length at once, and nothing blocks it. |
| Climb | Once up each rock, and once up the fence, from the ground or a hold that it has jumped to or reached. Mesh and outside posts give a grip, and so does a rock, from the highest ground under it to its top. Smooth sheet is passed on the way up only if it's within the animal's reach. It may let itself down to a lower hold instead, which like a jump's drop has no limit. |
| Reach | In a straight line, up or down, between the nearest points. From the ground or a rock's top, to anywhere that a jump may end. From a rock's side, to a hold on the fence or the lip, but not to another rock. From the fence, only to the lip. An animal can't jump from a hold, so the page says to count a lunge in its reach. |
| Dig, tunnel | Under a fence with no skirt, or down at the skirt's outer edge and along under it. |
| Squeeze | Through any band that it can get to, or the skirt, if the opening is large enough. |

Gates, corners, trees, water and wear aren't tested, and post spacing changes only the materials. Rolls aren't slit, and offcuts aren't reused.

Bands that touch and have the same mesh are bought as one strip, on one line, which laps over the band below it. The hood and the skirt keep their own lines, whatever they're made of.

Mesh always laps on the inside of sheet, so the verdict takes a band of sheet to be bare for its whole height. That matters, since 35 cm of sheet stops an adult rat and 25 doesn't, so each line for a band of sheet tells the builder, on the screen, on paper and in the CSV file.

## What's suggested

The single changes are a higher fence, a hood or a wider one, finer mesh, a wider or a deeper skirt, posts inside, level ground and one rock fewer. The sizes to choose from are the present one and each larger multiple of 5 cm that's allowed, and a hood or a skirt that isn't fitted starts from the size that it remembers. The hood's rise and a band of sheet are never suggested, so "No simple change does it" may be said where one of them would do.

A change to the fence is offered only if it closes the way at every spot, in the least size that does. Leveling and clearing a rock alter only the shown spot. They're offered if they close the way there, and name the spots where it's still open.

If no single change closes the way at every spot, the page offers the least height at which any hood does, with the least overhang that does at that height.

A warning is for a way that's closed at a spot and would open there, even if it's already open at another. It names those spots, unless the design has only one.

## The rules, and how they're kept

The proofs begin at a design, which is all the figures that were entered, and end at its verdicts, suggestions and materials list. It's proved that working those out always finishes, and never panics. For the costs, the warnings and the drawing, that's only tested. That each field puts its figure in the right part of the design is only tested, as is the table of meshes and their openings. A figure's range, a spot's name and the number of spots are checked at run time, whenever they're entered or read from a file or the browser's storage.

The random designs in the tests go to both ends of every range that the page allows.

**A species is excluded only when neither adults nor young have a route at any spot.**
- Proved: a species' badge reads "Excluded" just when no chain of the moves above gets an adult or a young one in, from any centimeter of any spot's ground, with the design's own fence and abilities. An age's way is listed just when it's open at some spot, and a spot's species are just those that get in there (`report.stet`, `design.stet`, `verdict.stet`).
- Proved: the search allows just the moves of the table above, which `rulebook.stet` states a second time from the entered figures. The two share the ground's height, the rocks' tops and the place of the skirt's edge. The ground is proved to be within a centimeter of the surveyed line, and each rock to stand its height above the highest ground under it (`ground.stet`). The edge's place changes no verdict, since an animal can walk anywhere.
- Proved, in case the table itself is wrong: an animal is never listed as excluded by a fence that has any of these (`plain_breaches.stet`):
  - a top or a hood that's within a leap of the ground, or of a rock that a jump and a climb together get the animal onto;
  - a top or a hood that's within reach of the ground, or of a rock as far up it as a jump and a climb go;
  - mesh that's within reach of those places, if it's coarse, or if mesh or posts lead from there to a top with no hood, within one climb;
  - mesh or posts that it can climb to the top, with no hood or one that's within its reach;
  - coarse mesh at the foot, or higher up with mesh or posts that it can climb all the way there;
  - against a digger, no skirt, a coarse one, or one that's shallow and narrow enough to tunnel under.
- Only tested: that the page draws that badge, the score and each age's ways in. They're compared with a separate, plain model on 90 random designs of one to four spots. The search is compared with it on 6,000 cross sections. The list of spots and their markers are read back on a few designs.

**A suggestion closes its way at every spot that it doesn't name as still open, and no milder size would.**
- Proved: after a suggested change, that animal has no route by that way at the shown spot, and has one at just those spots that are named as still open. A change to the fence closes the way at every spot, and none of the smaller sizes to choose from does (`fixes.stet`, `choices.stet`).
- Proved: a single change is offered whenever one of its sizes works. Height and hood together are offered just when they work, and no single change closes the way at every spot.
- Proved: a change alters just what it names, and no other spot's ground. A new mesh is the coarsest that the animal can't squeeze through. The warning that it lets another animal in lists just the ways that were closed at a spot and would be open there, with just those spots.
- Only tested: the words, spots' names and costs on the buttons, and that pressing one makes its change and no other. The suggestions for 800 random designs, half of them with several spots, are also compared with trying every size at every spot.

**Every drawn move is within that animal's limits, on the shown spot's ground.**
- Proved: each route that's chosen for drawing runs unbroken from the shown spot's ground to the inside, and each move is within the limits for that species and age (`report.stet`, `rulebook.stet`). One is chosen for each species that gets in at that spot, and for no other. Pressing a way picks the shown spot if it's open there, and else the first where it is.
- Proved: the ground from the fence to the skirt's edge, measured along the slope, is no longer than the skirt is wide (`section.stet`). So on a slope the skirt and its tunnel may be drawn a few centimeters short.
- Only tested: that the ground that's drawn is that same spot's, and the lines and words that show a move. On 4,000 random designs, the lines join up from the ground to past the fence, and are within the limits of even the weakest animal that could take that route.

**Whole rolls and posts cover the full perimeter, overlaps included.**
- The proofs go by the corners and tapes that were entered, and can't know the real ground. Over hills, the order can still be short if a side isn't taped, or if its figure is too small. A design that was saved before moves cleared tapes opens with all of them, even one whose corner had moved.
- Proved: the sides go to every corner and close the loop, each one's level length is rounded up to the next centimeter, and the perimeter's length adds up all of them (`perimeter.stet`).
- Proved: a side's length is its taped figure, unless that's blank or shorter than the level length, and then it's the level length. So no side is ordered shorter than it is on the level, and with no tapes the list goes by the corners alone.
- Proved: adding or removing a corner leaves every other side as it was, with its taped figure, and the sides that it makes have none.
- Proved: moving a corner puts it where it was sent, and moves no other. Each side whose ends have changed has no taped figure, and goes by its level length, and every other side keeps its figure. That typing and dragging make that move, at the right corner, is only tested, as are the notice and Undo.
- Proved: each band has the mesh and the height that were chosen, unless the fence ends first. The strips fill the fence's height, every centimeter in its chosen mesh, and strips that touch differ in mesh (`fence.stet`).
- Proved: the list has enough whole rolls for each strip, the hood and the skirt, with an overlap at every join, and an allowance for the hood and skirt at each corner (`materials.stet`). That the allowance closes a real corner is a rule of thumb.
- Proved: the list has a post for every bay, no bay is wider than the spacing, and no side could do with fewer. A hood has a bracket for every post.
- Only tested: that the list is given the design's own figures and has nothing spare, and the costs, post lengths, area and CSV file. The quantities and the total are compared with a plain count on 1,000 random fences, perimeters and suppliers with no tapes, and 1,000 with.

**Splitting a band into two of the same mesh never changes the rolls or the total.**
- Proved: two fences that differ only in their seams, with the same mesh at every height, get the same quantities at the same prices (`materials.stet`). **Add a band** only adds a seam (`fence.stet`).
- Only tested: splitting a band at any other height, on random fences.

**Spots never change the materials.**
- Proved: a design has the same list whatever its spots are (`design.stet`).

**Taping a side never changes a verdict, or which changes are suggested.**
- Proved: each spot's verdicts are the same whatever the perimeter is (`design.stet`). So are the changes that are suggested, and the spots where each closes its way (`fixes.stet`).
- Only tested: that the suggestions come in the same order with the same warnings, on 100 random designs.

Saving taped lengths, the notes about hills and a printout's numbers are only tested, on a few designs. Where the plan's lengths stand is only tested too. They're measured in Chromium on 80 random plots for each of a wide screen, a phone and paper.

Which sides a spot is on is only tested, against a plain search on 1,000 random sides. So are adding, removing and naming spots, and opening an older design.

No claim covers what the page shows. Page tests read back its verdicts, figures and drawings, and try dragging, double clicks, undo, saving, two tabs and bad input. They also check that every field takes just what it says, that random undoing and redoing by the keyboard brings no kind of field any text that it never held, and that no line breaks between a length and its unit. On eight designs whose handles crowd each other, they check what a press takes, by mouse and by finger. On 160 crowded designs, they check that no label in the cross section is crossed or cut off. test/printout.mjs checks that the first design has the same colors in dark and light mode, under Chromium's print styles. test/largest.mjs checks that a change is drawn within a second, on five slow designs of 20 spots with four rocks each, one of them with 26 sides taped at 30 km. They took about a tenth of that on a server, and weren't timed on a phone.

## The code

In site/src, `rules/` has the model and its claims, `drawing/` the geometry, `wording/` the sentences and `views/` the markup. `workbench.stet` and `findings.stet` hold the state. To change what a move is, change the table above, `moves.stet`, `rulebook.stet` and `plain_model.tests`, and keep the last three apart.

The page uses Stet's look, data tables, tabs, menus, dialog, toasts, tooltips, shortcuts, uploads, icons and undo. It leaves out three parts that might have fitted:

- **extra/zoomable,** because a drag in these drawings moves a grip, and each already shows all of its subject.
- **extra/sortable,** because there are at most four bands, and the top one has no height of its own to take elsewhere.
- **extra/panes,** because the page scrolls and stacks its columns on a phone, where panes fill a fixed box.
