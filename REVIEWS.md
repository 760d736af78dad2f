# Reviews

The four bugs below have been fixed, and a moved corner now clears its tapes. The other things to decide are as the reviews found them.

## 2027-01-08, of 3517544

Two bugs, both in the lengths that the plan shows. I found no wrong verdict, suggestion, quantity or total, and no panic.

### Bugs

Each begins from the first design, with corners F and E removed. Corners are given as (east, north).

**1. On a wide plot, a side's length is cut off, and what's left reads as another length.**
- Input: A (0, 0), B (5, 150), C (400, 150) and D (400, 0), with nothing taped.
- Right answer: the plan labels A–B "150.09 m". That's its length, and it's what the order goes by.
- Seen: A–B reads **"0.09 m"**, on the screen and in an A4 printout, and C–D reads "150" with no unit. With A (0, 0), B (3, 1234), C (3000, 1240) and D (3003, 0), the 1234.01 m side reads "4.01 m". The table gives only bays, so the plan is the one place that has a level side's length.

**2. On a narrow plot whose corners go counterclockwise, taped lengths stand at the wrong side, or on top of each other.**
- Input: A (0, 0), B (20, 0), C (20, 150) and D (0, 150). Tape B–C at 158 and D–A at 190.
- Right answer: "158 m taped" stands at B–C, the east side, and "190 m taped" at D–A, the west. README.md says that the plan labels a taped side, and nothing asks for the corners in one direction.
- Seen: **they're swapped.** "158 m taped" lies across D–A, and "190 m taped" across B–C.
- Also: with A (0, 0), B (40, 0), C (40, 80) and D (0, 80), B–C taped at 95 and D–A at 101.5, the two labels are drawn over each other in the middle of the plot, and neither can be read.

### For the owner to decide

README.md allows each of these, but each could hurt a planner.

1. **A taped figure outlives a move of its corner, with no warning, so the order can be short.** Tape E–F at 120, where it's 80 m on the level. Move E to 155 east, which makes it 115 m on the level. The plan still says "120 m taped", the order goes by 120, and the notes about hills leave E–F out, though nobody has taped the new line. Splitting the side does clear its tape, and says so. Should a move do the same, or warn?
2. **A tape that's a little short isn't ordered by, though the ticket says that a taped side goes by its length.** B–C at 65.5 gets a warning, and is ordered at 65.77. Corners are whole meters, so an honest tape can do this. A tape that's far too long gets no warning: 584 for 58.4 on A–B makes the total $68,005.00, where it would be $29,142.50.
3. **"Excluded" can rest on an animal's not jumping from the mesh.** In the Full exclusion example, the adult cat can climb to the top of the mesh, 50 cm from the hood's lip. It jumps 180 cm up and 220 across, but is excluded until its reach is entered as 50. The page does say to count a lunge in the reach.
4. **Opening a file can lose the design that was there.** Tape a side in one tab, and open a file in a second. The first tab's design is replaced with no notice, and its Undo is off. Once the second tab is reloaded, no Undo brings it back.
5. **The CSV file has "×" and "–" in UTF-8, with no byte order mark.** A spreadsheet that assumes another encoding would garble every roll's line. I had none to try it in.

### What I tried

All of it was on the built page, in Chromium.

- 400 random designs, with up to 26 corners, 3 spots, and tapes and prices to the ends of their ranges, against a model of my own that was written from README.md's table. The ways in, the totals and the spots' sides all agreed. So did the effect and the cost of the 371 suggestions that I pressed.
- Totals from the ticket's cases, and about 40 odd entries in Taped, in English and German. Odd names for spots.
- A figure that's typed and then left by adding or removing a corner, Undo, Save or Download CSV. Double clicks, a drag, undo and redo, and two tabs.
- Files that were cut short, doubled, nested, empty, from a later version or opened twice, and storage that was damaged or full.
- A4 printouts of the ticket's case 7, and of 26 corners with 20 spots. Entering a tape in that design took under a tenth of a second.

## 2027-01-08, of ea1553b

Two more bugs, both in how a key or a drag becomes a figure. Every drawn move was within its animal's limits, and nothing panicked. No code has changed since the review above, so its bugs still stand.

### Bugs

Each begins from the first design, on a page that's just been loaded.

**1. Ctrl+Z in a field can write its figure twice, and that figure is entered. Rats that get in then read "Excluded".**
- Input: under Animals, select the 12 in the young rat's Squeeze, and press Backspace. Type 11.5 and press Enter. It's refused, and the field is back at 12. Press Ctrl+Z, and then Tab.
- Right answer: the squeeze is 12, and rats still get through the 13 mm mesh. README.md says that a field that refuses a figure keeps the last one, and undoing can't rightly bring a figure that nobody typed.
- Seen: the field reads **1212**, Tab enters it, and rats are **"Excluded"**, with no warning. That's saved, and is still so after a reload.
- Also, with no refusal: select the 50 in corner D's north, press Backspace, and enter 55. Press the Undo button, click in the field again, and press Ctrl+Z and Tab. D is now **5050** m north, and the total is $776,834.00, where it was $28,218.00.
- The Backspace matters: typing straight over the selected figure didn't do it. The Undo button does take the doubled figure back, if it's noticed before a reload.

**2. Dragging a dot that's near another handle moves the other one, so moving a spot can change the fence line and the order.**
- Input: under Ground, put Spot 1 at 3 east and 34 north, which is on A–B, 5 m from A. Its black dot is in plain sight beside A. In a window 1,400 pixels wide, drag from the middle of that dot, 30 pixels right and 40 up.
- Right answer: the spot moves, and the total stays $28,218.00. README.md says of a marker and its dot that "either can be dragged", and that spots never change the materials.
- Seen: the spot stays, and **corner A moves** to (9, 43). The fence is 340.94 m where it was 353.72, and the total is $27,092.00.
- Also, in the cross section: make band 1 175 cm high, and drag its white dot down 30 pixels. The band stays, and **the fence is lowered** from 190 cm to 156. With the skirt 15 cm down and 100 out, dragging the ground's dot at 1 m buries the skirt deeper, and leaves the ground.

### For the owner to decide

1. **A printout doesn't give some figures that "Excluded" rests on.** It has no overhang, rise or height of the mesh, only "Hood, lip at 250 cm" and strips' widths with the overlap added. Yet Full exclusion lets the cat over with a hood of 40 cm in place of 45. The posts' side is drawn, but never stated. Add a band of sheet 35 cm high above band 1 of the first design, and rats are excluded with the posts inside, but get in with them outside. Should the paper tell the builder?
2. **A click that slips while choosing a spot moves it.** A slip of 2 pixels on the marker moves Spot 1 by 1 m in the first design. On the same plot 20 times as wide, it moves 13 m, and is then "Off the fence line". Should a drag begin only after a few pixels?
3. **Ctrl+Z in a field isn't the page's Undo, though it looks like it.** Enter a height of 230, and press Ctrl+Z. The field says 190, but the verdicts and the total go by 230 until the field is left.
4. **Escape closes Rolls and prices, and drops a price that's just been typed, with no notice.** Done and a click outside the dialog both keep it.

### What I tried

All of it was on the built page, in Chromium. I left the verdicts' and totals' arithmetic, and files, to the review above.

- 13,337 routes on 1,334 random designs of up to 20 spots. I pressed every way in, and checked its gauges and its drawn lines against the entered limits, the ground and the mesh. The slowest press took 115 ms.
- 3,800 random presses, entries and drags, by mouse and by touch at a phone's width, with Escape, a second finger and canceled touches. After each 50, undoing everything gave the first design, redoing gave the last, and a reload showed the same figures.
- Double clicks on about 20 buttons at three window sizes, Ctrl+Z in and out of fields, Escape on a held slider, and sorting the materials.
- A tab that's frozen, or left and returned to by Back, while another changes the design. Neither lost anything.
- Prices and abilities with commas and points, in English, German, French and Arabic. None was misread.
- Long figures at widths from 320 to 1,400 pixels, and Letter printouts both ways up. On a phone, a tape of 12345.67 shows as "1234…". In landscape, the first page has only the title.
