# Sanctuary Fence Designer

This web page helps you fence a nesting area against rats, cats and rabbits. It chains their jumps, climbs, reaches, digs and squeezes into routes past the fence, draws them, suggests how to close them, and lists the materials to buy.

It runs in the browser, with no server of its own. To open it, run this with Node 22.15 or later installed, and go to http://127.0.0.1:8080.

    stet run --watch

## An example

The page opens on a first design, which lets all three species in. If you've changed it, choose **Start everything over** under **Examples**. Press the first suggestion three times:

| Press | Species excluded | Total |
|-|-|-|
| Nothing yet | 0 of 3 | $28,218.00 |
| Swap coarse bands for 6 mm woven mesh | 1 of 3 | $31,578.00 |
| Raise the fence to 230 cm | 2 of 3 | $31,578.00 |
| Widen the skirt to 60 cm | 3 of 3 | $31,578.00 |

## Designing your own fence

**The starting abilities and prices are examples, and not field data,** so enter your own.

1. Under **Fence**, choose the height, mesh bands, hood, skirt and posts. You can also drag the white dots in the cross section.
2. Under **Spots**, add each place that you've surveyed. Under **Ground**, enter its name, position, slope and rocks.
3. Under **Animals**, enter what adults and young can do.
4. Press **Over**, **Through** or **Under** to watch a route, and to see each move beside the animal's limit. The page suggests changes that would close it, with their cost.
5. Under **Perimeter**, place the corners and enter any lengths that you've taped. You can drag the corners and the spots in the plan, which shows the fence from above.
6. Under **Materials**, enter your supplier's rolls and prices, and download or print the list.

The verdicts, the suggestions and the coverage of the order are proved, and what the page draws and says is only tested, as [set out below](#whats-proved-and-whats-only-tested).

## Limits

These bear on a verdict:
- The verdicts say nothing of the ground between spots, or of gates, corners, trees, water and wear.
- An animal can't jump from a hold, so the page says to count a lunge in its reach.
- The hood's rise and a band of sheet are never suggested, so the page may say "No simple change does it" where one of them would do.
- A printout doesn't state the hood's overhang and rise, or the posts' side, though "Excluded" can rest on them.

These bear on the order:
- Over hills, the order can be short if a side isn't taped, or if its figure is too small.
- A tape that's far too long gets no warning.
- A design that was saved before moves cleared tapes opens with all of them, even one whose corner had moved.
- The allowance for wrapping the hood and the skirt round a corner is a rule of thumb.
- The CSV file is UTF-8 with no byte order mark, and hasn't been tried in a spreadsheet.

These can lose or change your work:
- A click that slips 2 pixels can move a spot or a corner, and so clear the corner's tapes.
- Ctrl+Z just after Enter shows the old figure, which doesn't count until it's entered.
- Escape in Rolls and prices drops a price that's still being typed.
- The browser keeps one design for all its tabs, so opening a file in one replaces the design in all of them. A crash may lose the last minute.

The page is written in Stet, whose pages are experimental. It has been tried only in Chromium, and hasn't been timed on a phone.

## How it works

### Routes

At each spot, a route begins anywhere on the ground within 5 m of the fence. Lengths are whole centimeters, and a move that's exactly at a limit succeeds. An animal can always walk outside, get round a rock at one level, and get down or up to the nests once it's past the fence, and those parts are drawn dotted. Post spacing changes only the materials.

| Move | Where it goes |
|-|-|
| Jump | It goes from the ground or a rock's top to a rock's top, a hold on a rock or the fence, or the lip, which is the hood's edge or else the fence's top. It may use its full height and length at once, and nothing blocks it. |
| Climb | An animal climbs once up each rock, and once up the fence, from the ground or a hold that it has jumped to or reached. Mesh and outside posts give a grip, and so does a rock, from the highest ground under it to its top. Smooth sheet is passed on the way up only if it's within the animal's reach. It may let itself down to a lower hold instead, which like a jump's drop has no limit. |
| Reach | It goes in a straight line, up or down, between the nearest points. From the ground or a rock's top, it ends anywhere that a jump may. From a rock's side, it ends at a hold on the fence or the lip, but not at another rock. From the fence, it ends only at the lip. |
| Dig, tunnel | An animal digs under a fence with no skirt, or down at the skirt's outer edge and along under it. |
| Squeeze | An animal gets through any band that it can get to, or the skirt, if the opening is large enough. |

### Spots

A design has 1 to 20 spots, which share the fence and the animals. The badges, the score and each age's ways cover all of them.

- A spot's name is trimmed, has 1 to 30 characters, counted as Unicode code points, and is unique. "Gully" and "gully" are two names. A file that breaks these rules is refused.
- **Add a spot** puts a level one last, with the first free name of "Spot 1", "Spot 2" and so on. It stands where a corner would be added on the first side without a spot, or else on A–B. Any spot but the only one can be removed.
- A spot is on every side that passes within 5 m of it. One that's on none is flagged "Off the fence line", and still counts. Sides without a spot are named beside the verdicts, and change no badge. Changing corners never moves or removes a spot.
- One spot is shown at a time, in the cross section and under Ground, and you choose it from the list or the plan. That choice isn't saved, and isn't a step for Undo. Pressing a way keeps the shown spot if the way is open there, and else shows the first where it is. If the shown spot goes, the next takes its place, or else the last.

### Suggestions

The single changes are a higher fence, a hood or a wider one, finer mesh, a wider or a deeper skirt, posts inside, level ground and one rock fewer. The sizes to choose from are the present one and each larger multiple of 5 cm that's allowed. A hood or a skirt that isn't fitted starts from the size that it remembers.

- A change to the fence is offered only if it closes the way at every spot, in the least size that does.
- Leveling and clearing a rock alter only the shown spot. They're offered if they close the way there, and they name the spots where it's still open.
- If no single change closes the way at every spot, the page offers the least height at which any hood does, with the least overhang that does at that height.
- A suggestion warns of each way that's closed at a spot and would open there, even if it's already open at another. It names those spots, unless the design has only one.

### Taped lengths

A side is measured on the level, from corner to corner, unless you enter a length under **Taped**. That takes 0 to 30,000 m, with up to two decimals, and emptying it clears it.

- A taped side goes by that length in its bays, the length of fence, the materials and the costs of suggestions. The plan's shape, the area and which sides a spot is on go by the corners.
- A figure that's shorter than the level length doesn't count, since no line between two corners is that short. It's kept, with a warning, and the side is treated as blank until the figure is put right.
- The Perimeter and the Materials each say to allow extra over hills. Once any side is taped they name the others, and the notes go when every side is taped.
- Moving a corner, by typing or dragging, clears the figures of its two sides, even ones that were too short to count. The page can't tell a corrected corner from a moved one. A notice names the sides and their figures, and stays until it's dismissed, even after Undo. A refused figure, an abandoned drag, or a corner that ends where it began clears nothing.
- Adding a corner on a side, or removing one of its own, also clears its figure. That notice goes by itself.
- Every other side keeps its figure, and one Undo brings back both the corners and what was cleared.

### Materials

Bands that touch and have the same mesh are bought as one strip, on one line, which laps over the band below it. The hood and the skirt keep their own lines, whatever they're made of. Rolls aren't slit, and offcuts aren't reused.

Mesh always laps on the inside of sheet, so the verdict takes a band of sheet to be bare for its whole height. That matters, since 35 cm of sheet stops an adult rat and 25 doesn't. Each line for a band of sheet tells the builder so, on the screen, on paper and in the CSV file.

### The plan and the printout

The plan takes in every spot, however far off. A spot's marker is a diamond if anything gets in, and else a ticked square. Where it would cover a corner, a length or another marker, it stands aside, on a line from the spot's dot, and you can drag either.

Each length in the plan is whole, and a taped one reads like "58.4 m taped". It stands outside the fence if it can, and else inside, or turned upright. It's left out if its side is drawn no longer than a tenth of the plan's width, or if there's no room at any of five points along the side. Room means a place that's nearer that side than any other, and is clear of the plan's edge, the corners, the spots and the other lengths. It's judged at a phone's size of print, so every screen and a printout show the same lengths.

A printout has the shown cross section, and lists every spot's position, slope and rocks. Its rows are numbered from 1, and each marker has its row's number. It's light, even from a device in dark mode.

### Editing and saving

- A field that refuses a figure keeps the last one, and says what it takes.
- In both drawings, a press by mouse or touch takes the dot, marker or corner that's in sight there. One that just misses takes the one whose edge is nearest. Escape abandons a drag.
- Any change can be undone, until the page is reloaded or another tab changes the design. Outside a field, Ctrl+Z is the page's Undo.
- In a field, Ctrl+Z and redo go through only what has been typed there since it took the focus, or since the page last wrote in it. What they bring is entered like any other typing.
- **Save** and **Open** move the design as a file, with its spots and tapes. A design from before there were tapes opens with none. One from before there were spots opens with its ground as "Spot 1", halfway along A–B.

## What's proved, and what's only tested

The proofs cover every design. They begin at the entered figures, and end at the verdicts, the suggestions and the materials list. It's proved that working those out always finishes, and never panics. For the costs, the warnings and the drawing, that's only tested. A figure's range, a spot's name and the number of spots are checked at run time, whenever they're entered or read from a file or the browser's storage.

### Verdicts

It's proved that:
- A species reads "Excluded" just when no chain of the moves above gets an adult or a young one in, from any centimeter of any spot's ground. An age's way is listed just when it's open at some spot, and a spot's species are just those that get in there.
- The search allows just the moves in the table, which are stated a second time from the entered figures. The two statements share the ground's height, the rocks' tops and the place of the skirt's edge. The ground is within a centimeter of the surveyed line, and each rock stands its height above the highest ground under it. The edge's place changes no verdict, since an animal can walk anywhere.

In case the table itself is wrong, it's also proved that an animal is never excluded by a fence that has any of these:
- a top or a hood that's within a leap of the ground, or of a rock that a jump and a climb together get the animal onto;
- a top or a hood that's within reach of the ground, or of a rock as far up it as a jump and a climb go;
- mesh that's within reach of those places, if it's coarse, or if mesh or posts lead from there to a top with no hood, within one climb;
- mesh or posts that it can climb to the top, with no hood or one that's within its reach;
- coarse mesh at the foot, or higher up with mesh or posts that it can climb all the way there;
- against a digger, no skirt, a coarse one, or one that's shallow and narrow enough to tunnel under.

The meshes' openings are only tested, as is that the page shows those badges, the score and each age's ways. The page is compared with a separate, plain model on 90 random designs of one to four spots, and the search on 6,000 cross sections.

### Drawn routes

It's proved that:
- Each route that's chosen for drawing runs unbroken from the shown spot's ground to the inside, and each move is within the limits for that species and age.
- One route is chosen for each species that gets in at that spot, and for no other. Pressing a way picks the spot as described above.
- The ground from the fence to the skirt's edge, measured along the slope, is no longer than the skirt is wide. So on a slope the skirt and its tunnel may be drawn a few centimeters short.

The lines and words that show a move are only tested, as is that the drawn ground is that same spot's. On 4,000 random designs, the lines join up from the ground to past the fence, and are within the limits of even the weakest animal that could take that route.

### Suggested changes

It's proved that:
- The changes, spots and warnings are just those that the four rules under [Suggestions](#suggestions) call for, and none that works is left out.
- A change alters just what it names, and no other spot's ground. A new mesh is the coarsest that the animal can't squeeze through.
- The perimeter and its tapes never alter a verdict, which changes are suggested, or where each closes its way.

The words, names and costs on the buttons are only tested, as is that pressing one makes its change and no other. The suggestions for 800 random designs, half of them with several spots, are compared with trying every size at every spot. That taping keeps their order and their warnings is only tested, on 100 random designs.

### The order

For the corners and tapes that were entered, it's proved that:
- The sides go to every corner and close the loop, each one's level length is rounded up to the next centimeter, and the perimeter adds up all the sides.
- A side goes by its tape if that counts, and else by its level length, so none is ordered shorter than it is on the level.
- Adding, removing or moving a corner clears the tapes of just the sides that it changes, and leaves the other sides as they were. A moved corner goes where it was sent.
- Each band has the mesh and the height that were chosen, unless the fence ends first. The strips fill the fence's height, every centimeter in its chosen mesh, and strips that touch differ in mesh.
- The list has enough whole rolls for each strip, the hood and the skirt, with an overlap at every join, and an allowance for the hood and skirt at each corner.
- The list has a post for every bay, no bay is wider than the spacing, and no side could do with fewer. A hood has a bracket for every post.
- Two fences with the same mesh at every height get the same quantities at the same prices, wherever their seams are. **Add a band** only adds a seam.
- Spots never change the materials.

It's only tested that the list is given the design's own figures and has nothing spare, and that splitting a band at any other height costs nothing. So are the costs, post lengths, area and CSV file. The quantities and the total are compared with a plain count on 1,000 random fences, perimeters and suppliers with no tapes, and 1,000 with. That the buttons, typing and dragging change the right corner is only tested, as are the notices of cleared tapes.

### The page itself

No claim covers what the page shows, so all of this is only tested. The random designs in the tests go to both ends of every range that the page allows.

- Page tests read back the verdicts, figures, notes, drawings, markers and a printout's numbers on a few designs. They try dragging, double clicks, Undo, two tabs, bad input, saving, opening older designs, and adding, removing and naming spots.
- Every field takes just what it says, and puts its figure in the right part of the design. Random undoing and redoing by the keyboard brings no kind of field any text that it never held.
- Which sides a spot is on is compared with a plain search, on 1,000 random sides.
- What a press takes is checked by mouse and by finger, on eight designs whose handles crowd each other.
- The plan's lengths are measured on 80 random plots for each of a wide screen, a phone and paper. On 160 crowded designs, no label in the cross section is crossed or cut off. No line breaks between a length and its unit.
- The first design prints in the same colors from dark and light mode, under Chromium's print styles.
- A change is drawn within a second on five slow designs of 20 spots with four rocks each, one of them with 26 sides taped at 30 km. They took up to a fifth of that on a server.

## For programmers

    stet test --scripts # runs the tests, some of them in Chromium, and the scripts in test/
    stet prove          # proves the claims
    stet release        # writes the site to site/dist

In site/src, `rules/` has the model and its claims, `drawing/` the geometry, `wording/` the sentences and `views/` the markup. `workbench.stet` and `findings.stet` hold the state, and `page_steps.tests` has what the page tests share.

The claims about verdicts and routes begin in `report.stet`, those about suggestions in `offers.stet` and `warnings.stet`, and those about the order in `perimeter.stet` and `materials.stet`.

A *design* is all that was entered, and the *plan* is only the drawing from above. A *position* is where a corner or a spot is. A *grip* is an animal's hold, an *adjuster* is a white dot in the cross section, and a *handle* is any shape that can be dragged.

To change what a move is, change the table of moves above, `moves.stet`, `rulebook.stet` and `plain_model.tests`. The last two, `plain_breaches.stet`, the spec functions and the tests' other plain models state the rules a second time on purpose, so never merge one with the code that it checks. To resize a handle, change `drawing/handle_sizes.stet`.

The page uses Stet's look, data tables, tabs, menus, dialog, toasts, tooltips, shortcuts, uploads, icons and undo. It leaves out three parts that might have fitted:

- It has no **extra/zoomable,** because a drag in these drawings moves a handle, and each already shows all of its subject.
- It has no **extra/sortable,** because there are at most four bands, and the top one has no height of its own to take elsewhere.
- It has no **extra/panes,** because the page scrolls and stacks its columns on a phone, where panes fill a fixed box.
