# Reviews

## 2027-01-09, at ff922c6

Cells are 5 cm and the settings are the usual ones, unless a case says otherwise. "A box of 42 by 63" has that many columns and rows, a border of `#`, free cells inside, and the dock at 20, 10.

### Bugs, worst first

Each was seen on the page.

**1. Rooms that meet along 5 cm get a door of 365 cm.**
- Input: open "Empty studio", and quarter it with Divide: 0, 48 to 137, 48, then 68, 0 to 68, 48, then 69, 49 to 69, 97. The last two miss each other by one cell, as lines drawn by hand do.
- Right: 4 doors. Room 2 and Room 3 lie corner to corner and share one cell's side, so a robot of 35 cm can't go from one to the other without driving over the other two. SPEC.md gives a door only where the robot's width fits through, and README.md's rule 4 said that it can't go through a third room. No opening is wider than the border that its rooms share.
- Seen: "4 rooms, 5 doors", with "Room 2 – Room 3, Yes, 365". All five doors are 365 cm, though the other borders are 200 to 300 cm long, and four of the markers are on top of each other. The JSON has such doors too. The widths are wrong even where the doors are right: a box of 42 by 63 with `divide 0 31 41 31` and `divide 20 32 20 62` has two doors of 165 cm, side by side across a room that's 200 cm wide.

**2. A room loses its name when a slider moves, and nothing says so.**
- Input: open "Family flat", and set "Largest speck" to 0.
- Right: the bathroom is still "Bathroom", since it's the same room. The rename dialog promises that a name "stays there as you adjust the stages".
- Seen: it's "Room 1" on the map and in both tables, and no finding mentions it. A name that you type goes the same way: take a box of 43 by 43 with one `#` at 21, 21, rename its room "Kitchen", and set "Largest speck" to 0. The name comes back when the slider does. A pasted name that's on furniture never shows at all, as with `room 20 30 Kitchen` in a box of 42 by 63 with `#` in columns 15 to 25, rows 25 to 35.

**3. The offer for a split room leaves it split, and then the page says that all is well.**
- Input: a box of 82 by 122, with a free-standing screen of `#` in columns 16 to 65, rows 60 and 61. The finding is "An island parts Room 1 from Room 2. It's 250 cm long, and anything over 220 cm counts as a wall". Press "Set longest furniture to 250 cm".
- Right: one room, since README.md says that an offer reverses the decision. Or else no offer, and a cause that's true, since this island is a wall at 250 cm too.
- Seen: the same 2 rooms and 2 doors of 75 cm. The finding has gone, and the page says "Nothing stands out."

**4. One divide can freeze the page for 15 seconds.**
- Input: a box of 400 by 400 with `cell 2 cm` and `divide 0 45 399 45`, and "Robot width" at 100 cm. The divide leaves a strip that's a little narrower than the robot.
- Right: a second or two. README.md says that a divide adds up to 30 ms on the largest grid.
- Seen: the built page takes 15 s to open that study, against under 1 s without the divide, or 1 s with a robot of 35 cm. With a divide at every 45th row it takes 41 s.

**5. A repeated name takes another room's own name.**
- Input: a box of 42 by 63 with `divide 0 20 41 20`, `divide 0 40 41 40`, `room 5 5 Bed`, `room 5 30 Bed` and `room 5 50 Room 1`.
- Right: the bottom room is "Room 1", which was given to it alone, and the second "Bed" gets some other number.
- Seen: the middle room is "Room 1", and the bottom one is "Room 2".

**6. A picture's scale is ignored if its comment comes after the size.**
- Input: drop a PGM file with the lines `P2`, `3 1`, `# 0.100 m/pix`, `255` and `0 254 205`. PGM allows a comment there, though ROS doesn't put it there.
- Right: cells of 10 cm, since README.md says that a picture has the scale that such a comment gives.
- Seen: "3 × 1 cells of 5 cm", so every area would be a quarter of the true one. A comment on the `P2` line is ignored too.

### For the owner to decide

README.md allows most of these, but each could mislead or cost a user. All but the last were tried on the rules, outside the page.

- **Swept specks make doors that the robot may not fit.** A post of 10 by 10 cm in a doorway of 50 cm leaves 20 cm on each side, and gives "Yes, 50" with no warning. A dotted wall with gaps of 20 cm gives "Yes, 95". Dots only 5 to 10 cm apart give "Yes, 80" at the top face of a 25 cm wall, and "Swept" at its bottom face.
- **An opening's width counts gaps that the robot can't use.** "50 + 20" is a door of 70 cm, and "30 + 30" is 60 cm wide but no door for a robot of 35.
- **A shut-off room may get no offer, though a smaller robot would get in.** With a gap of 25 cm, and a doorway of 60 cm that has a basket 15 cm behind it, there's none. A robot of 25 cm gets a door.
- **The offer of a wider doorway often needs a second one.** In 74 of 365 tries the two names were still one room afterward, as with an arch of 170 cm across a room of 200 cm. There the next finding offers "Least widening".
- **A dock that's painted over can jump through a locked wall.** The room that it was in is then reported as floor that's in no room.
- **A 2 among numbers is floor.** A grid that uses 0, 1 and 2 for free, blocked and unexplored is accepted, and its unexplored space becomes floor.
- **Opening a sample and then reloading loses the earlier study for good,** with no warning.

### What else was tried, and held

- 600 made-up homes, tilted, furnished and speckled, with every offer taken. Every offered robot width cleared its finding.
- 2,400 of those with random locked walls, corrections, cell sizes and settings, with the JSON checked by a separate script. There was no panic, no changed locked or unexplored cell, and no outline that crossed itself. No locked cell was wholly inside an outline, though one was 95% inside.
- Grids of one cell, and of 400 by 400 with up to 38% noise. Text with a byte order mark, CRLF, indents and short rows, and a picture that's cut short.
- On the page: two tabs that change and undo each other's work, a reload after each of ten odd names, full storage, a correction that's entered twice, and 60 random steps.
