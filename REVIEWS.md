# Reviews

Bugs 1, 2, 3, 7 and 8 have since been fixed, though doors' markers can still overlap where divides meet. Bugs 4, 5, 6, 9, 10 and 11 are open.

## 2027-01-09, at ff922c6

Cells are 5 cm and the settings are the usual ones, unless a case says otherwise. "A box of 42 by 63" has that many columns and rows, a border of `#`, free cells inside, and the dock at 20, 10.

### Bugs, worst first

Each was seen on the page.

**1. Rooms that meet along 5 cm get a door of 365 cm.**
- Input: open "Empty studio", and quarter it with Divide: 0, 48 to 137, 48, then 68, 0 to 68, 48, then 69, 49 to 69, 97. The last two miss each other by one cell, as lines drawn by hand do.
- Right: 4 doors. Room 2 and Room 3 lie corner to corner and share one cell's side, so a robot of 35 cm can't go from one to the other without driving over the other two. SPEC.md gives a door only where the robot's width fits through, and README.md's rule 4 said that it can't go through a third room. No opening is wider than the border that its rooms share.
- Seen: "4 rooms, 5 doors", with "Room 2 – Room 3, Yes, 365". All five doors are 365 cm, though the other borders are 200 to 300 cm long, and four of the markers are on top of each other. The JSON has such doors too. The widths are wrong even where the doors are right: a box of 42 by 63 with `divide 0 31 41 31` and `divide 20 32 20 62` has two doors of 165 cm, side by side across a room that's 200 cm wide.

**2. A room loses its name when a slider moves, and nothing says so.**
- Input: open "Family flat", and set "Largest speck" to 0.
- Right: the bathroom is still "Bathroom", since it's the same room. The rename dialog promises that a name "stays there as you adjust the stages".
- Seen: it's "Room 1" on the map and in both tables, and no finding mentions it. A name that you type goes the same way: take a box of 43 by 43 with one `#` at 21, 21, rename its room "Kitchen", and set "Largest speck" to 0. The name comes back when the slider does. A pasted name that's on furniture never shows at all, as with `room 20 30 Kitchen` in a box of 42 by 63 with `#` in columns 15 to 25, rows 25 to 35.

**3. The offer for a split room leaves it split, and then the page says that all is well.**
- Input: a box of 82 by 122, with a free-standing screen of `#` in columns 16 to 65, rows 60 and 61. The finding is "An island parts Room 1 from Room 2. It's 250 cm long, and anything over 220 cm counts as a wall". Press "Set longest furniture to 250 cm".
- Right: one room, since README.md says that an offer reverses the decision. Or else no offer, and a cause that's true, since this island is a wall at 250 cm too.
- Seen: the same 2 rooms and 2 doors of 75 cm. The finding has gone, and the page says "Nothing stands out."

**4. One divide can freeze the page for 15 seconds.**
- Input: a box of 400 by 400 with `cell 2 cm` and `divide 0 45 399 45`, and "Robot width" at 100 cm. The divide leaves a strip that's a little narrower than the robot.
- Right: a second or two. README.md says that a divide adds up to 30 ms on the largest grid.
- Seen: the built page takes 15 s to open that study, against under 1 s without the divide, or 1 s with a robot of 35 cm. With a divide at every 45th row it takes 41 s.

**5. A repeated name takes another room's own name.**
- Input: a box of 42 by 63 with `divide 0 20 41 20`, `divide 0 40 41 40`, `room 5 5 Bed`, `room 5 30 Bed` and `room 5 50 Room 1`.
- Right: the bottom room is "Room 1", which was given to it alone, and the second "Bed" gets some other number.
- Seen: the middle room is "Room 1", and the bottom one is "Room 2".

**6. A picture's scale is ignored if its comment comes after the size.**
- Input: drop a PGM file with the lines `P2`, `3 1`, `# 0.100 m/pix`, `255` and `0 254 205`. PGM allows a comment there, though ROS doesn't put it there.
- Right: cells of 10 cm, since README.md says that a picture has the scale that such a comment gives.
- Seen: "3 × 1 cells of 5 cm", so every area would be a quarter of the true one. A comment on the `P2` line is ignored too.

### For the owner to decide

README.md allows most of these, but each could mislead or cost a user. All but the last were tried on the rules, outside the page.

- **Swept specks make doors that the robot may not fit.** A post of 10 by 10 cm in a doorway of 50 cm leaves 20 cm on each side, and gives "Yes, 50" with no warning. A dotted wall with gaps of 20 cm gives "Yes, 95". Dots only 5 to 10 cm apart give "Yes, 80" at the top face of a 25 cm wall, and "Swept" at its bottom face.
- **An opening's width counts gaps that the robot can't use.** "50 + 20" is a door of 70 cm, and "30 + 30" is 60 cm wide but no door for a robot of 35.
- **A shut-off room may get no offer, though a smaller robot would get in.** With a gap of 25 cm, and a doorway of 60 cm that has a basket 15 cm behind it, there's none. A robot of 25 cm gets a door.
- **The offer of a wider doorway often needs a second one.** In 74 of 365 tries the two names were still one room afterward, as with an arch of 170 cm across a room of 200 cm. There the next finding offers "Least widening".
- **A dock that's painted over can jump through a locked wall.** The room that it was in is then reported as floor that's in no room.
- **A 2 among numbers is floor.** A grid that uses 0, 1 and 2 for free, blocked and unexplored is accepted, and its unexplored space becomes floor.
- **Opening a sample and then reloading loses the earlier study for good,** with no warning.

### What else was tried, and held

- 600 made-up homes, tilted, furnished and speckled, with every offer taken. Every offered robot width cleared its finding.
- 2,400 of those with random locked walls, corrections, cell sizes and settings, with the JSON checked by a separate script. There was no panic, no changed locked or unexplored cell, and no outline that crossed itself. No locked cell was wholly inside an outline, though one was 95% inside.
- Grids of one cell, and of 400 by 400 with up to 38% noise. Text with a byte order mark, CRLF, indents and short rows, and a picture that's cut short.
- On the page: two tabs that change and undo each other's work, a reload after each of ten odd names, full storage, a correction that's entered twice, and 60 random steps.

## 2027-01-09, at fa98e4b

The code is the same as in the review above, so its six bugs are still open, and these are numbered on from them. Its words for a box hold here too. This one compared homes with their known layouts and mirror images, checked that findings are true, and used the built page with Chromium's own mouse, key and touch input.

### Bugs, worst first

Each was seen on the built page.

**7. A doorway that furniture blocks is a door, if the furniture is on one side of it and not the other.**
- Input: a box of 62 by 87, with a wall of `#` in rows 41 to 45, apart from a doorway at columns 23 to 38. A chest of `#` stands in front of it, in columns 19 to 42, rows 30 to 37. It's wider than the doorway, and 15 cm from the wall.
- Right: no door, and a finding. The only ways past the chest are 15 cm wide, so a robot of 35 cm can't get from one room to the other. SPEC.md gives a door only where the robot's width fits through. The mirror image, with the chest in rows 49 to 56, does get "No door leads to Room 2".
- Seen: "2 rooms, 1 door", "Yes, 45" and "Nothing stands out." The door is wider than any way through.
- A sample shows it too. Turn the rows of "Swallowed kitchen" upside down, along with its names' and dock's places. Its Laundry, where "the widest robot that gets through is 25 cm", then has "Yes, 38" for the robot of 35, and its finding is gone. On the rules, a wall of 10 cm is enough, with the chest 25 cm from it.

**8. The robot can never reach a room, and the page says that all is well.**
- Input: a box of 42 by 143, with walls of `#` in rows 41 and 101, each with a doorway at columns 13 to 28. In the hall between them is a cabinet of `#`, in columns 5 to 36, rows 64 to 78, which leaves 20 cm on each side.
- Right: a finding that the bottom room is shut off, since a robot of 35 cm can't pass the cabinet. README.md says that a shut-off room is traced to its cause, and "it never cleans our closet" is the kind of complaint that the page is for.
- Seen: "3 rooms, 2 doors", both "Yes, 80", and "Nothing stands out." No stage marks the two gaps of 20 cm.

**9. Rooms that an arch merges get no offer, and the wrong place, if they also share a door.**
- Input: a box of 102 by 83 with `room 50 20 Kitchen` and `room 50 60 Dining`. Row 41 is `#`, apart from a door at columns 10 to 25 and an arch at 66 to 89.
- Right: "The passage between them is 120 cm wide", with "Set widest doorway to 120 cm", which does part them. README.md says that a setting is offered where there is one. That's what shows if both names are at x 85, in the same rooms.
- Seen: only "There's a second way between them, which wasn't cut", with no offer. "Show me" rings the door of 80 cm, and not the arch.

**10. Of three names in one room, the third gets no finding.**
- Input: a box of 102 by 83, where row 41 is `#` apart from an arch at columns 40 to 63. The lines above it are `room 20 20 Kitchen`, `room 80 20 Dining` and `room 50 60 Lounge`, so the first two are open plan.
- Right: a finding that traces the Lounge to its arch of 120 cm, and offers that doorway. It gets one if its line comes first.
- Seen: the room is "Kitchen + Dining + Lounge", and the only finding is that no walls pinch the floor between Kitchen and Dining. There's no offer, and the Lounge isn't mentioned.

**11. A double click on an offer takes the next finding's offer too.**
- Input: a box of 102 by 83, with `#` in row 41, apart from columns 20 to 25 and 70 to 73, and `#` down column 50 from row 41. Double-click "Set robot width to 30 cm".
- Right: a robot of 30 cm. Join and Remove ignore a second click.
- Seen: a robot of 20 cm, though a message tells of each change.

### For the owner to decide

The first three were seen on the page, and the others on the rules.

- **Renaming a merged room deletes all its names, with no warning.** In "Swallowed kitchen", rename "Kitchen + Dining room" to "Kitchen", and then raise "Widest doorway" to 250 cm. The dining room is now "Kitchen", and the kitchen is "Room 1". Undo does bring the names back.
- **A real wall with a door at each end is called strange, and its offer merges two named rooms.** Take a box of 102 by 83 with Kitchen at 50, 20 and Dining at 50, 60, and `#` in rows 41 to 45, apart from columns 6 to 21 and 80 to 95. The rooms are right, but it says "An island parts Kitchen from Dining". After its offer they're one room, and the new finding has no offer to part them.
- **A grid with no dock, as every PGM is, can get one in a shut closet.** The finding then blames the wrong room, and nothing says that the dock was a guess. A box of 102 by 62 with no dock, and a closet walled off in columns 71 to 100, rows 16 to 46, with a gap in column 71 at rows 20 to 24, gives "No door leads to" the main room. With 63 rows it's the closet.
- **Where two rooms' doors and a door between them meet at one post, that third door can vanish.** The post counts as furniture, and the hall gets a wedge of both rooms. There's no finding.
- **A tilted doorway that's only a few cells wide is sometimes not cut,** and the finding then says that no walls pinch the floor. That was 5 of the 2,000 homes with furniture below, all with cells of 10 or 20 cm.

### What else was tried, and held

- 1,200 pairs of rooms with one door, at any tilt, with cells of 3 to 10 cm. Each had the right rooms and door, the door's width to about two cells, and the wall angle to 1.5°.
- 600 homes with a hall and four or six rooms, of which 525 matched their drawings. Of the other 75, 65 had merged or extra rooms, and 10 had other doors. Two of those 10 were traced, both to doors that meet at a post.
- 2,000 pairs of rooms with furniture, specks or an open door, each against its mirror image. No hole was outside its outline, and no outline took in more than about 0.15 m² of another room. In 36 the mirror image had a different number of doors.
- 2,000 walls with a crack of one to five cells. One crack merged its rooms.
- Mazes, pillars, rays and noise on 400 by 400 cells, of each kind of obstacle. The rules took at most a third of a second, in a native build.
- On the page: painting while zoomed, by touch, off the map's edge and on grids of 400 by 5; undoing and redoing a slider's drag; keys in a dialog and a menu; and a phone's screen. Dropped files of up to 3.6 MB or 148,000 lines were read or refused within 3 s.
