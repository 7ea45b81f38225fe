# Reviews

## 2027-01-08, at cbd9ca2

**No bug found.**

### What was tried

All of it was on the built page, in Chromium.

- 1,234 random panels, compared with a separate model written from README.md. They had odd halves, T's, brackets and both slants. The model checked each refusal and finishing width, and for the 808 that can be cut, every cut of both guides and the mirror row. It also checked 660 side seams join by join, with their patterns in words, and 794 suggested tapers after "Use these cuts". None differed.
- Odd spellings of counts and cuts, typing in the middle of a field, and a name in Malayalam. Text that's wrong was refused, and none was misread.
- 1000 by 1000 with 1000 T's on each edge, a seam of 5000 meshes, and bent tapers 1000 deep. Nothing took more than a few seconds.
- The sheet on a phone, and as an A4 PDF: in dark mode, with long names and cuts, and with 120 pairs.
- Two tabs, a double click on Remove, five removals undone, Undo from the Seams screen, a killed browser, full storage, and a save cut short. The last two give a warning, and the rest lost nothing.

### For the owner to decide

Each is what a ticket or README.md asks for or allows, but could hurt a user. The worst is first.

1. **A pair can lose its mirror with no word on Panels.** Tick the Belly's box, and give it top 36½ and right `1P4B`. Its tile says "36½ to 20, 14 deep, pair", and only the sheet says "No mirror". A plain rectangle, 18½ by 15 with `AP` on both edges, is refused too. A second copy of either, turned over, would be its mirror. Should the row say so, and should Panels warn? This goes with README.md's open question.
2. **The sheet's counting note can give other joins than the sewing guide.** Take top 36½, depth 14, left `1P2B` and right `4B1P`, and join its right side to an old net of 14. The guide's first joins take cuts 1 to 2, 3 to 4, and 5 to 6. The sheet says only that a point is one mesh, two bars are one, and the opening half point goes in with mesh 1. That reads as cuts 1 to 3, 4 to 5, and 6. Should the sheet name each join's cuts?
3. **Some tapers that can be cut are refused,** with "Allow sideways cuts" ticked. Should the message say that other cuts might do?
   - Top 80, depth 20, to finish at 20½ on both edges, gets "Sideways cuts take whole meshes. Finish at 20 or 21." Typing left `1T2B` and right `39B1P` finishes at 20½.
   - Top 2, depth 4, left `4B4T4B`, to finish at 2 on the right edge only, gets "That cut would run into the other edge." Typing right `1B4T7B`, widening, finishes at 2.
4. **Going back to the version before pairs clears the boxes, with no warning.** Tick the Wing, then open the page as it was at 7c18aa2 and rename the Belly. Back in today's page the Wing is no longer a pair. It takes a fresh load of the older page: a tab that was already open on it said "Your changes couldn't be saved on this device", and left the box alone.

## 2027-01-08, at 4ba71c6

**Two bugs, which both lose a saved place on a phone.** No count, cut or join was wrong.

### Bugs

Both start from the example net. They were seen on the built page in Chromium, with a phone's screen and touch emulated, and not on a real phone.

1. **Scrolling the page can replace the saved place.** On a screen 360, 390 or 412 pixels wide, go to cut 3 on the Belly's left edge. Put a finger on that guide's slider, four fifths of the way along, and swipe straight up to scroll.
   - Right answer: the page scrolls, and the guide stays at cut 3. README.md says that the guide keeps your place, and the finger never moved along the slider.
   - What it did: the page scrolled, and the guide went to "Left edge, cut 18 of 21". It's still there after a reload, with no notice and no Undo, so the cutter has to find the place again on the net.
   - Seams does the same: "Old net to Belly top" goes from join 3 to "Join 30 of 36". There the slider is nearly as wide as the screen. A swipe that starts 50 pixels higher leaves both places alone.
2. **Tapping "Next cut" in one spot can skip many cuts.** On a screen 412 pixels wide, start at cut 1 on the Belly's left edge. Tap "Next cut" three times without moving the finger, halfway across the button and 11 pixels below its top. It's 44 high.
   - Right answer: cuts 2, 3 and 4, since a cutter who's watching the knife taps the same spot each time.
   - What it did: cuts 2, 3 and 14, and 14 was saved. At cut 3 the button had moved down 18 pixels, and the third tap went to the slider.
   - At 360 wide, "Next join" on "Old net to Belly top" goes from join 10 to join 22 in the same way. Taps on the very middle of either button were right. Which widths do this will depend on the phone's fonts.

### What else was tried

It's what the last review left out, and none of it went wrong.

- 398 random panels, with tops up to 80½ and depths up to 45½, read back from their drawings. Every leg of every knot is either twine or a cut end, once. The cut ends agree with the tallies, and the dimensions with the counts. A panel 1200 wide shows its knots when zoomed in.
- 760 seams on those panels' tops and bottoms, 33 of them with a half mesh at each end. Each uses every drawn knot of its row, and its drawing, pattern and list of doubles agree.
- 2,832 random actions in two tabs, with 125 Undos. In 708 comparisons, each tab showed just what a freshly loaded one did.
- Back, with and without the browser's cache of the page, a frozen tab while another changed the job, and blocked storage, which gives a warning.
- Leaving a cut while a keyboard is still composing it, and names with control characters or half an emoji.
- The sheet at ten widths from 320 to 1300 pixels, and scrolling through 300 rows of it.

### For the owner to decide

1. **A seam's heading can give its counts in the other order from its names.** Count the old net in "Old net to Belly top" as 30. The tile and the sheet say "Old net to Belly top" and "36 onto 30", though it's the Belly that has 36. The doubles are rightly given to the Belly, but the sheet has the old net's count nowhere else. Someone who checks the tear against it would expect 36. Should each count stand beside its name?
