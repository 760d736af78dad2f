# Reviews

## 2027-01-08, of 3517544

Two bugs, both in the lengths that the plan shows. I found no wrong verdict, suggestion, quantity or total, and no panic.

### Bugs

Each begins from the first design, with corners F and E removed. Corners are given as (east, north).

**1. On a wide plot, a side's length is cut off, and what's left reads as another length.**
- Input: A (0, 0), B (5, 150), C (400, 150) and D (400, 0), with nothing taped.
- Right answer: the plan labels A–B "150.09 m". That's its length, and it's what the order goes by.
- Seen: A–B reads **"0.09 m"**, on the screen and in an A4 printout, and C–D reads "150" with no unit. With A (0, 0), B (3, 1234), C (3000, 1240) and D (3003, 0), the 1234.01 m side reads "4.01 m". The table gives only bays, so the plan is the one place that has a level side's length.

**2. On a narrow plot whose corners go counterclockwise, taped lengths stand at the wrong side, or on top of each other.**
- Input: A (0, 0), B (20, 0), C (20, 150) and D (0, 150). Tape B–C at 158 and D–A at 190.
- Right answer: "158 m taped" stands at B–C, the east side, and "190 m taped" at D–A, the west. README.md says that the plan labels a taped side, and nothing asks for the corners in one direction.
- Seen: **they're swapped.** "158 m taped" lies across D–A, and "190 m taped" across B–C.
- Also: with A (0, 0), B (40, 0), C (40, 80) and D (0, 80), B–C taped at 95 and D–A at 101.5, the two labels are drawn over each other in the middle of the plot, and neither can be read.

### For the owner to decide

README.md allows each of these, but each could hurt a planner.

1. **A taped figure outlives a move of its corner, with no warning, so the order can be short.** Tape E–F at 120, where it's 80 m on the level. Move E to 155 east, which makes it 115 m on the level. The plan still says "120 m taped", the order goes by 120, and the notes about hills leave E–F out, though nobody has taped the new line. Splitting the side does clear its tape, and says so. Should a move do the same, or warn?
2. **A tape that's a little short isn't ordered by, though the ticket says that a taped side goes by its length.** B–C at 65.5 gets a warning, and is ordered at 65.77. Corners are whole meters, so an honest tape can do this. A tape that's far too long gets no warning: 584 for 58.4 on A–B makes the total $68,005.00, where it would be $29,142.50.
3. **"Excluded" can rest on an animal's not jumping from the mesh.** In the Full exclusion example, the adult cat can climb to the top of the mesh, 50 cm from the hood's lip. It jumps 180 cm up and 220 across, but is excluded until its reach is entered as 50. The page does say to count a lunge in the reach.
4. **Opening a file can lose the design that was there.** Tape a side in one tab, and open a file in a second. The first tab's design is replaced with no notice, and its Undo is off. Once the second tab is reloaded, no Undo brings it back.
5. **The CSV file has "×" and "–" in UTF-8, with no byte order mark.** A spreadsheet that assumes another encoding would garble every roll's line. I had none to try it in.

### What I tried

All of it was on the built page, in Chromium.

- 400 random designs, with up to 26 corners, 3 spots, and tapes and prices to the ends of their ranges, against a model of my own that was written from README.md's table. The ways in, the totals and the spots' sides all agreed. So did the effect and the cost of the 371 suggestions that I pressed.
- Totals from the ticket's cases, and about 40 odd entries in Taped, in English and German. Odd names for spots.
- A figure that's typed and then left by adding or removing a corner, Undo, Save or Download CSV. Double clicks, a drag, undo and redo, and two tabs.
- Files that were cut short, doubled, nested, empty, from a later version or opened twice, and storage that was damaged or full.
- A4 printouts of the ticket's case 7, and of 26 corners with 20 spots. Entering a tape in that design took under a tenth of a second.
