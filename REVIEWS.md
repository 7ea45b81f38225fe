# Reviews

## 2027-01-08, at cbd9ca2

**No bug found.**

### What was tried

All of it was on the built page, in Chromium.

- 1,234 random panels, compared with a separate model written from README.md. They had odd halves, T's, brackets and both slants. The model checked each refusal and finishing width, and for the 808 that can be cut, every cut of both guides and the mirror row. It also checked 660 side seams join by join, with their patterns in words, and 794 suggested tapers after "Use these cuts". None differed.
- Odd spellings of counts and cuts, typing in the middle of a field, and a name in Malayalam. Text that's wrong was refused, and none was misread.
- 1000 by 1000 with 1000 T's on each edge, a seam of 5000 meshes, and bent tapers 1000 deep. Nothing took more than a few seconds.
- The sheet on a phone, and as an A4 PDF: in dark mode, with long names and cuts, and with 120 pairs.
- Two tabs, a double click on Remove, five removals undone, Undo from the Seams screen, a killed browser, full storage, and a save cut short. The last two give a warning, and the rest lost nothing.

### For the owner to decide

Each is what a ticket or README.md asks for or allows, but could hurt a user. The worst is first.

1. **A pair can lose its mirror with no word on Panels.** Tick the Belly's box, and give it top 36½ and right `1P4B`. Its tile says "36½ to 20, 14 deep, pair", and only the sheet says "No mirror". A plain rectangle, 18½ by 15 with `AP` on both edges, is refused too. A second copy of either, turned over, would be its mirror. Should the row say so, and should Panels warn? This goes with README.md's open question.
2. **The sheet's counting note can give other joins than the sewing guide.** Take top 36½, depth 14, left `1P2B` and right `4B1P`, and join its right side to an old net of 14. The guide's first joins take cuts 1 to 2, 3 to 4, and 5 to 6. The sheet says only that a point is one mesh, two bars are one, and the opening half point goes in with mesh 1. That reads as cuts 1 to 3, 4 to 5, and 6. Should the sheet name each join's cuts?
3. **Some tapers that can be cut are refused,** with "Allow sideways cuts" ticked. Should the message say that other cuts might do?
   - Top 80, depth 20, to finish at 20½ on both edges, gets "Sideways cuts take whole meshes. Finish at 20 or 21." Typing left `1T2B` and right `39B1P` finishes at 20½.
   - Top 2, depth 4, left `4B4T4B`, to finish at 2 on the right edge only, gets "That cut would run into the other edge." Typing right `1B4T7B`, widening, finishes at 2.
4. **Going back to the version before pairs clears the boxes, with no warning.** Tick the Wing, then open the page as it was at 7c18aa2 and rename the Belly. Back in today's page the Wing is no longer a pair. It takes a fresh load of the older page: a tab that was already open on it said "Your changes couldn't be saved on this device", and left the box alone.
