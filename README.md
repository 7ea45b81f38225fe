# Net Panel Cutting

A page for a net yard. Type a panel's mesh counts and edge cuts, and it draws every knot, gives the finishing width, finds the cut for a taper, and shows where a seam takes up two meshes together. It has no server, and keeps your work in the browser.

It's written in Stet, whose pages are experimental. It has only been tried in Chromium, and hasn't been checked by a net maker.

    stet run --watch    # serves the page, and needs Node 22.15 or later
    stet prove          # proves the claims
    stet test           # runs the tests
    stet release        # writes the site to site/dist

## Using it

- **Panels.** Type the top width and the depth in meshes (`24`, `24.5` or `24½`), and a cut for each edge. Or type the width that you want to finish at, and use the cuts that it suggests. Tick "Allow sideways cuts" for a taper that's steeper than all bars. Suggested cuts are in the page's own spelling, and an edge that it's told to keep is shown as it was typed. Below the drawing, "Next cut" keeps your place along each edge. A place, on an edge or a seam, is saved and shared by every tab, and starts again if that panel's counts or cuts change, or the number of meshes to join on either edge of that seam. Recutting a seam's side, or swapping it for the other side, keeps the join and names the new cuts.
- **On a touch screen,** a tap on a guide's slider or a drag along it moves the place. A touch that scrolls the page leaves every place where it was. So does a tap that only stops the page from coasting, a second finger, or a drag that's interrupted.
- **A guide's buttons and slider stay in one spot** from its first step to its last, on any screen from 320 pixels wide. Each line of its words keeps room for the longest that it gets, so some steps have a gap.
- **Seams.** Choose two edges. Each is a panel's top, bottom, left side or right side, or an edge of the old net that you've counted. A seam's tile and the sheet give the two counts in the order of the names, each with any odd half, as in "30½ onto 36". The doubles are on the longer edge, whichever that is. You get a pattern to call out, and a drawing with every mesh numbered. On a side, each join also names the cuts that it takes in, and the pattern has a note on how to count, here and on the sheet. Below that note, the sheet alone lists the cuts at every join, which are the guide's. A seam that was saved with just "Side" opens as the left side.
- **Cutting sheet.** All the panels and seams, ready to print. Each cut is printed exactly as it stands in its field, less any spaces at its ends. Typed back in, with the same slant, it gives the same panel.
- **Pairs.** Tick "Cut a mirror pair" on a panel, and its tile adds ", pair" to its counts, when it has any. The sheet then has a row such as "Wing, mirror" directly below the panel's own, which follows the panel as it's changed. The mirror has no tile, drawing, guide or seam of its own. The box is saved with the panel, and ticking or clearing it changes no panel's own row, no seam and no saved place.

A **point** (`P`, or `N`) goes one mesh straight down. A **bar** (`B`) goes half a mesh down and half a mesh across. `1P2B` is a point and then two bars, over and over. `AP` is all points, `AB` is all bars, and `(1P1B)x3 1P2B` mixes two rates. A **sideways cut** (`T`, or `M`) goes one whole mesh across, the way its edge slants, and none down. A cut with a T needs a bar, and can't have a point, as in `1T2B`.

## How it counts

The brief leaves these open, and a yard may have other habits.

- A cut starts at the top, and stops where the depth runs out, even in the middle of a repeat or a point.
- A row's width is its number of knots. A knot that's right on the line of the edge, as a point's is, counts as half.
- A top width's odd half mesh is at its right end. That edge opens with half a point. If its cut begins with a point, that's the one that's halved, and otherwise the half comes before the first bar. If it's all bars, or has a T, it runs along a line of knots, so it keeps its half.
- So with `AB` on the right, tops of 10½ and 11 have the same knots, and count half a mesh apart.
- A T is made in the row that the bars before it reach, but never in the top or bottom row. Those that open an edge wait until after its first bar, and those due in the bottom row aren't made. The tally counts those that are made.
- A T's knot stays in the panel, and counts in its row's width. Its two lower legs are cut if the edge narrows, and its two upper legs if it widens.
- A panel is at least one mesh wide in every row, without the T knots of either edge. A typed count is from 1 to 1000 meshes, and an edge can make up to 1000 T's. A panel that breaks both rules is told of both, and "Stop at" offers the deepest panel that keeps both.
- A taper that's steeper than all bars is refused, unless "Allow sideways cuts" is ticked. Then each edge that's being cut gets all bars, and T's for the rest, which has to be whole meshes. Two edges share the T's equally, and the left takes an odd one. Each cut is written T first, in the shortest repeat that spreads its T's evenly among its bars at exactly the edge's rate. So 3 T's in 40 bars is `(1T13B)×2 1T14B`.
- A mirror is the same panel turned left for right, with the same top, depth and finishing width. Its edges change places, each with its cut as typed, its loss or gain, its tally and any note. It's cut like any other row, so an odd half mesh is still at its right end.
- A mirror row has no counts if its panel can't be cut. Nor has it if the top has an odd half mesh and either cut has a point, since swapping those cuts gives a different panel: the Wing at 6½ by 10 finishes at 13½, and swapped at 13. That row says "Cut a second copy of Wing, and turn it over." With only bars and T's, such a top's mirror does have its counts.
- In a seam, an odd half mesh is taken up like a whole one. Two halves at the ends of a bottom row count as one mesh, and the page says to tie the first in with the starting knot.
- A side has as many meshes as its panel is deep, which keeps the two pieces level. They're counted down from the top, and its cuts have the numbers that "Next cut" gives them.
- Each cut belongs to the mesh in which it starts, so an opening half point is the first half of mesh 1, and a T belongs to the same mesh as the next bar. A join takes in the cuts of its mesh, or of both in a double. If no cut starts in a last odd half mesh, a join that takes that half alone takes "the bottom corner".
- A join takes up two meshes at most, so a seam is refused if one edge is more than twice the other, counting an odd half as one.

## Limits

- Undo covers only a removal, for 10 seconds. A tap on a usual cut, "Use these cuts" or "Stop at" replaces what was typed for good.
- The width to finish at isn't saved, and nor is "Allow sideways cuts".
- A new edge is never bent round a kept edge that has T's. If the even cut would run into it, the taper is refused, though some other cut might fit. So is a taper that would leave an odd half mesh for the T's to make.
- One repeat can be written with up to 2000 points and bars, and 2000 T's besides. With more T's than that, its field gives the limit on sideways cuts, even if the panel is too shallow to reach them.
- A job lives in one browser, so clearing that browser loses it.
- The page can't get back a save that it can't read. It keeps that text, and shows a warning until the next change. A version from before "Right side" can't read a job that uses it, and one from before pairs clears their boxes when it saves.

## What's proved

These hold for every input. They're about the counting in site/src/rules, so what a screen or the sheet shows of it is only tested. Nor is it proved that the page always gets to an answer, without stopping on an error.

- **An edge follows the cut that was written,** point by point, bar by bar and T by T. Starting at an odd half mesh moves none of its rows by more than that half (cut.stet, sideways.stet).
- **Widths are exact.** Every row's width is the top width, less or plus half a mesh for each written bar above it, and a whole mesh for each T that's made above it. A widening T adds to its own row too. Each count, cut and slant comes from its own field (edge.stet, panel.stet, panel_entry.stet).
- **A panel that can be read is refused just when some row would be under one mesh without its T knots, or an edge would make over 1000 T's.** The row that's named is the first. "Stop at … deep" gives a panel, and the same cuts can't go deeper. If it isn't offered, they make no panel at any depth (panel.stet, panel_entry.stet).
- **Every panel is one piece of netting, with no loose knot.** Uncut twine leads from each of its knots to the top left one (twine.stet).
- **The knots and twine agree with the count.** The knots that are laid out for a row are just those between its edges, and they add up to its width. The twine is every bar between two of those knots, once, and nothing else. The cut ends are just the legs that lead out through a side, once each. A T knot's are marked as a T's, and the others as a point or a bar by the cut at that depth (twine.stet).
- **A suggested taper finishes at exactly the wanted width,** with the same top and depth, and still does after "Use these cuts". An edge that it was told to keep stays just as it was typed (taper.stet, panel_entry.stet).
- **A suggested edge of points and bars is less than a mesh from a straight line,** and two such edges share the taper to within half a mesh. The exception is a taper on one edge whose even cut would run into the other, which is bent to keep clear. That only happens where even a ruled line would leave a row under two meshes, and never beside an edge with T's (taper.stet, rate.stet, bend.stet).
- **A suggested edge has no T unless "Allow sideways cuts" is ticked, and points and bars can't make the taper.** Then it's all bars, with its T's spread evenly: from one mesh down, each row has its share of them above it, rounded up. Two edges share the T's equally, and the left takes an odd one. A repeat with T's opens with one, and no shorter repeat has the edge's rate (taper.stet, steep.stet).
- **An impossible taper is refused, and one that points and bars alone can make never is.** With "Allow sideways cuts" ticked, a steeper one is refused just when all bars would leave an odd half mesh for the T's to make. Beside a kept edge that has T's, a taper is also refused if either edge would make over 1000, or if the even cut would run into the kept one. So with T's, a refusal doesn't mean that no cut would do. A top of 80, 20 deep, is refused a finish of 20½, yet typing `1T2B` on the left and `39B1P` on the right gives it (taper.stet).
- **A count or a cut that the page writes reads back the same,** for any that could be typed. A cut of only points or only bars comes back as `AP` or `AB`, which takes the same steps (halves.stet, notation.stet).
- **A cut as the sheet prints it, typed back into its field, gives the same panel** (panel_entry.stet).
- **A mirror is its panel turned left for right, knot for knot.** Its counts and cuts, worked out like any other panel's, give the same top, depth and finishing width. Each edge has the other's cut as typed, and its slant, points, bars and T's, row by row (mirror.stet).
- **A mirror has no counts just when its panel can't be cut, or has an odd half mesh in its top and a point in either cut.** In that second case, swapping the cuts wouldn't give the mirror (mirror.stet).
- **Ticking or clearing "Cut a mirror pair" changes nothing else that was typed for that panel** (panel_entry.stet).
- **A seam joins the two edges that were chosen,** at the lengths that their panels' counts and cuts come to, or that were counted on the old net. It has no pattern if a count can't be read, or a panel is gone or can't be cut. Otherwise it's refused just when one has more than twice the other's meshes, counting an odd half as one (seam_entry.stet).
- **A seam's counts, as in "30½ onto 36", are those two lengths, in the order of its names** (seam_entry.stet).
- **A seam uses every counted mesh of both edges once,** in order, with one or two of the longer edge in each join (seam.stet).
- **Every cut that "Next cut" numbers on a side is taken in by exactly one join,** in order from the top, and that's the join of the mesh in which it starts. A T is in the same join as the next bar. They're the cuts of the side that was chosen, and no other edge has any. A join takes in none only if it has a last odd half mesh to itself. That "Next cut" misses no cut knot is only tested (seam_entry.stet, side_cuts.stet).
- **Doubles are as even as they can be.** Any two stretches with the same number of joins differ by one double at most, and each join is as near to its fair place as whole meshes allow (seam.stet).

## What's only tested

- Reading other spellings, such as `24.5`, `PBB`, `1n2b` or `2b1m`, and refusing text that's wrong. The proofs start from whatever those are read as.
- Turning the knots, twine and cut ends into SVG. Whole drawings of up to about 10 meshes each way, both chosen and generated, are read back from the page and compared with a model that shares none of its code (drawing/netting_model.tests).
- Gathering the cut ends into the guide's cuts, in which a point or a T has two legs and a bar one. It's proved only that each has one leg or two, that the points and bars add up to the depth, and that the last cut isn't a T. The rest, such as that each T is numbered once and in its place, is tried on both edges, for every cut of up to five letters, and for generated ones.
- That ticking "Allow sideways cuts" changes no cut of points and bars, and which widths are named for an odd half.
- That a suggested repeat of points and bars is short, on a few usual tapers. It may not be the shortest. A bent cut is written out for the whole edge, and may not be the gentlest bend.
- That a seam's pattern in words gives the same joins, the wording of the cuts that a join takes in, that the sheet and the guide show the same ones, and the notes about a seam's sides and half meshes.
- That a pair's mirror row is directly below its own and follows it, that its tallies, notes and thumbnail are shown turned, that it asks for a second copy where it has to, and that "Cut a mirror pair" changes no other row, no seam and no saved place.
- All that the page shows and does: figures, drawings, guides, which rule each button calls, the sheet, saving, keeping a place, telling a scroll from a drag or a tap, keeping a guide's buttons still, carrying over a job from an earlier version, Undo, two tabs at once, and fitting a phone.

Printing to a PDF, reopening a browser that was killed, and a tap on a coasting page have only been tried by hand. Touch has only been emulated, and not tried on a real phone. A panel of hundreds of meshes takes a moment to draw, and its knots show once you zoom in.

## The code

In site/src, rules/ has no vars or views, and its longer proofs are in rules/proofs/ and rules/straightness.stet. yard.stet has the saved state, drawing/ makes the SVG, and panels/, seams/ and sheet/ are the three screens.

It uses Stet's look, icons, tabs, toasts, zoomable and data_table. These parts were left out:

- extra/sortable, since the order of the panels means nothing.
- extra/undo, since only a removal needs undoing, and a toast does that without erasing another tab's work.
- widgets/combobox, since the six usual cuts fit in a row of buttons that take one tap.
- extra/gestures, since it takes fingers away from scrolling, which a guide's slider has to allow.
