# Net Panel Cutting

This is a page for a net yard, where a torn panel is replaced by counting meshes. You type a panel's width, its depth and the cut for each edge. The page draws every knot, gives the finishing width, finds the cut for a taper, and shows where a seam takes up two meshes together. It has no server, and keeps your work in the browser.

It's written in Stet. To start it, install Stet and Node 22.15 or later, run this in the project's folder, and open the address that it prints.

    stet run --watch

## Replacing a panel

Netting is cut down its edge, one knot at a time, in three ways.

- A **point** (`P`) goes one mesh straight down.
- A **bar** (`B`) goes half a mesh down and half a mesh across.
- A **sideways cut** (`T`) goes one whole mesh across, and none down.

An edge's **cut** is a short sequence of these that repeats, so `1P2B` is a point and then two bars, over and over. Each edge slants so that it either narrows the panel or widens it.

Say that a tear leaves a gap 18 meshes deep. You want a panel that's 50 meshes wide at the top and 26 at the bottom, and its top has to meet 60 meshes of the old net. Your first visit opens on an example net, with a Belly, a Throat and a Wing, and you can add to that.

1. **Count the panel.** Press "Add a panel". Type `Patch` in "Name", `50` in "Top width" and `18` in "Depth". The page draws a straight panel, whose finishing width is "50 meshes".
2. **Find the cut for the taper.** Type `26` in "Width to finish at". The page suggests `1P4B` for each edge, and says that each "Loses 12". Press "Use these cuts", and the finishing width becomes "26 meshes". Below the drawing, a guide says "Left edge, cut 1 of 30" and "Point: cut two legs". Its "Next cut" button keeps your place as you cut.
3. **Join the panel to the old net.** Open "Seams" and press "Add a seam", which gives "Old net to Patch top". Type `60` in "First edge, in meshes". The page says "60 onto 50" and "Sew this 10 times", with the pattern "2 single, 1 double" and then "2 single". A **single** joins one mesh to one, and a **double** takes up two meshes of the longer edge together. Press "Next join" twice, and the guide says "Double: take up 3 and 4 together".
4. **Print the sheet.** Open "Cutting sheet". The row for Patch has 50, 18, `1P4B` on both edges with "Loses 12: 6 points, 24 bars", and 26. The seam is below the table, as "Old net to Patch top, 60 onto 50". Press "Print".

## The rules

The brief in SPEC.md leaves most of these open, and a yard may have other habits.

### Writing counts and cuts

- A count is a number of whole or half meshes, such as `24`, `24.5` or `24½`.
- `AP` is all points, `AB` is all bars, and `(1P1B)x3 1P2B` mixes two rates. You can write `N` for `P`, and `M` for `T`.
- A cut with a T needs a bar, and can't have a point, as in `1T2B`.
- The page suggests cuts in its own spelling. It shows a cut that you typed as you typed it, less any spaces at its ends, both beside a suggestion and on the sheet.

### Counting a panel

- A cut starts at the top, and stops where the depth runs out, even in the middle of a repeat or a point.
- A row's width is its number of knots. A knot that's right on the line of the edge, as a point's is, counts as half.
- A top's odd half mesh is at its right end, so that edge opens with half a point. If its cut begins with a point, that's the one that's halved, and otherwise the half comes before the first bar. An edge that's all bars, or has a T, runs along a line of knots and keeps its half instead. So with `AB` on the right, tops of 10½ and 11 have the same knots, and count half a mesh apart.
- A T goes the way that its edge slants, in the row that the bars before it reach. T's that open an edge wait until after its first bar. Those that are due in the bottom row aren't made, and aren't in the edge's tally.
- A T's knot stays in the panel, and counts in its row's width. Its two lower legs are cut if the edge narrows, and its two upper legs if it widens.
- A panel is refused if any row is under one mesh wide without its T knots, or if an edge would make more than 1000 T's. One that breaks both rules is told of both, and "Stop at" offers the deepest panel that keeps both.

### Tapers

- You can taper both edges, which then share the taper, or taper one and keep the other's cut.
- A new edge keeps close to a straight line. If that would run into the kept edge, the new one is bent to keep clear, and the page says so.
- A taper that's steeper than all bars is refused, unless "Allow sideways cuts" is ticked. Then each new edge gets all bars, and T's for the rest. Two edges share the T's equally, and the left takes an odd one. Each cut is written T first, in the shortest repeat that spreads its T's evenly at exactly the edge's rate. So 3 T's in 40 bars is `(1T13B)×2 1T14B`.
- Where there are T's, the page tries only the even cut, so it may refuse a taper that some other cut would make. It refuses one that would leave an odd half mesh for the T's, or put over 1000 on an edge, or run into a kept edge that has T's. For example, a top of 80, 20 deep, is refused a finish of 20½, yet `1T2B` on the left and `39B1P` on the right give it.

### Pairs

- If you tick "Cut a mirror pair", the panel's tile adds ", pair" to its counts, when it has any. The sheet gets a row such as "Wing, mirror" directly below the panel's own, which follows the panel as it's changed. A mirror has no tile, guide or seam of its own, and no drawing on Panels.
- A mirror is the same panel turned left for right, with the same top, depth and finishing width. Its edges change places, each with its cut, its loss or gain, its tally and any note. It has no counts while its panel can't be cut.
- An odd half mesh is at the right of a mirror too. So if the top has one, and either cut has a point, swapping the cuts would give a different panel. The Wing at 6½ by 10 finishes at 13½, and swapped at 13. In place of counts, such a row says "Cut a second copy of Wing, and turn it over." Only the sheet says this.

### Seams

- A seam joins two edges. Each is a panel's top, bottom, left side or right side, or an edge of the old net that you've counted.
- Every mesh of both edges is used once. The doubles are on the longer edge, and are spread as evenly as they can be. A seam is refused if one edge has more than twice the other's meshes.
- An odd half mesh is taken up like a whole one, and counts as one in that limit. Two halves at the ends of a bottom row count as one mesh, and the page says to tie the first in with the starting knot.
- A seam's tile and its heading on the sheet give the counts in the order of the names, each with any odd half, as in "30½ onto 36". Its figures, its numbered drawing and its notes give the longer edge first.
- A side has as many meshes as its panel is deep, which keeps the two pieces level. They're counted down from the top, and the pattern has a note that says how.
- Each join on a side takes in the cuts that start in its mesh, or in both meshes of a double. So an opening half point is the first half of mesh 1, and a T goes with the next bar. A join that has only a last odd half mesh, in which no cut starts, takes "the bottom corner". The guide names each join's cuts by the numbers that "Next cut" gives them, and the sheet lists them all.

### Saving, and keeping your place

- The panels, their pair boxes, the seams and your place in each guide are saved, and every tab shares them. A seam that an earlier version saved with just "Side" opens as the left side.
- A place on an edge starts again if the panel's counts, cuts or slants change. A place on a seam starts again only if the number of meshes to join changes on either edge. So recutting a side, or choosing the other side, keeps the join and names the new cuts.
- On a touch screen, only a tap on a guide's slider or a drag along it moves the place. A scroll doesn't, and nor does a near miss, a tap that stops a coasting page, a second finger or an interrupted drag.
- A guide's buttons and slider stay in one spot from its first step to its last, on any screen from 320 pixels wide. Each line keeps room for its longest wording, so some steps have a gap.

## The limits

- A typed count is from 1 to 1000 meshes. A panel of hundreds of meshes takes a moment to draw, and its knots show once you zoom in.
- One repeat can be written with up to 2000 points and bars, and 2000 T's besides. With more T's than that, its field gives the limit on sideways cuts, even if the panel is too shallow to reach them.
- A suggested repeat of points and bars may not be the shortest. A bent cut is written out for the whole edge, and may not be the gentlest bend.
- Undo covers only a removal, for 10 seconds. A tap on a usual cut, "Use these cuts" or "Stop at" replaces what was typed for good.
- The width to finish at isn't saved, and nor is "Allow sideways cuts".
- Your work lives in one browser, so clearing that browser loses it. If the page can't read a save, it keeps that text, and shows a warning until the next change.
- A version of the page from before "Right side" can't read a job that uses it. One from before pairs clears their boxes when it saves, with no warning.
- Stet's pages are experimental. This one has only been tried in Chromium, and hasn't been checked by a net maker.

## What's proved

`stet prove` shows that these hold for every input. They're about the counting, so what a screen or the sheet shows of it is only tested. Nor is it proved that the page always gets to an answer, without stopping on an error. The files are in site/src/rules.

- **An edge follows its written cut** (cut.stet, sideways.stet). An odd half mesh at the top moves no row by more than that half (promises/cut.stet).
- **Every row's width is exact,** as counted from the bars and T's (edge.stet, panel.stet). Each count, cut and slant comes from its own field (panel_entry.stet).
- **A panel is refused just when the rules say,** at the first row that's too narrow. "Stop at" gives the deepest panel, and is offered whenever there is one (panel.stet, promises/panel_entry.stet).
- **Every panel is one piece,** with no loose knot (promises/one_piece.stet).
- **The knots agree with the count.** Each bar of twine and each cut end is laid out once, with nothing extra, and each end is marked with the right kind of cut (twine.stet).
- **A guide's cuts add up to the depth.** Each has one leg or two, and the last isn't a T (knife.stet).
- **A suggested taper finishes at exactly the wanted width** (taper.stet). It still does after "Use these cuts", which leaves a kept edge as it was typed (promises/panel_entry.stet).
- **A suggested edge of points and bars is less than a mesh from a straight line,** unless it's marked as bent. Two such edges share the taper to within half a mesh. An edge is only bent where the even cut would run out, and even a ruled line would leave a row under two meshes (taper.stet, rate.stet, bend.stet).
- **A suggested edge has T's only if they're allowed and needed.** They're shared and written as the rules say, and from one mesh down each row has its share above it, rounded up (taper.stet, steep.stet).
- **A taper is refused only for the reasons that the rules give** (taper.stet), and never if points and bars alone can make it (promises/taper.stet).
- **A count or a cut that the page writes reads back the same,** with only points or only bars as `AP` or `AB` (halves.stet, notation.stet). A cut on the sheet, typed back in with the same slant, gives the same panel (promises/panel_entry.stet).
- **A mirror is its panel turned over, knot for knot** (promises/mirror.stet). It goes without counts in just the two cases that the rules give (mirror.stet), and where it needs a second copy, swapping the cuts wouldn't do (promises/mirror.stet). Ticking its box changes nothing else in the panel (promises/panel_entry.stet).
- **A seam joins the two edges that were chosen, at their counted lengths.** It has a pattern unless they're too unequal, a count can't be read, or a panel is gone or can't be cut (measured.stet, joining.stet). Its counts follow its names (promises/joining.stet).
- **A seam uses every mesh once, in order,** with each join as near to its fair place as whole meshes allow (seam.stet). Any two stretches with the same number of joins differ by one double at most (promises/seam.stet).
- **Every cut that "Next cut" numbers on a seam's side is taken in once,** by the join that the rules give (measured.stet, side_cuts.stet, promises/joining.stet).

## What's only tested

`stet test` tries these on chosen and generated examples.

- Other spellings, such as `24.5`, `PBB` or `2b1m`, are read correctly, and text that's wrong is refused. The proofs start from whatever the text is read as.
- The SVG shows the knots, twine and cut ends. Small drawings are read back from the page, and compared with a model that shares none of its code (site/src/drawing/netting_model.tests).
- "Next cut" misses no cut knot, and numbers each point, bar and T once and in its place.
- A suggested repeat of points and bars is short for a few usual tapers, and is the same whether or not T's are allowed. A taper that's refused for an odd half names the nearest widths.
- A seam's pattern in words gives the same joins, and the sheet and the guide name the same cuts.
- Everything else that the page shows and does is only tested too. That covers its wording, the guides, the sheet and its mirror rows, which rule each button calls, saving, older saves, Undo, two tabs at once, touch, and fitting a phone. The example above is a test, in site/src/app.tests.

Printing to a PDF, reopening a browser that was killed, and a tap on a coasting page have only been tried by hand. Touch has only been emulated, and not tried on a real phone.

## The code

The program is in site/src, and its styles are in site/styles. `stet release` writes the finished site to site/dist.

| In site/src | What's there |
|-|-|
| app.stet | The page's frame and its three tabs. |
| yard.stet | The saved job and places, and every change to them. |
| panels/, seams/, sheet/ | The three screens. |
| guides/ | The cutting and sewing guides, with their slider and buttons. |
| drawing/ | The SVG of a panel and of a seam. |
| typed_fields.stet, wording.stet | The fields and the phrases that the screens share. |
| rules/ | All the counting, with no vars or views. A promise about one function or type is a `claim` on it. |
| rules/promises/ | The promises that span several calls, and the spec functions that say what the claims mean. |
| rules/lemmas/ | The helper lemmas, which only serve other proofs. |
| test_helpers/ | What the tests share, to drive the page, read it back and generate cuts. |

A file in promises/ or lemmas/ is a part of the module that its `part of` line names, and is usually named after it. Tests are in .tests files, beside the code that they try. At the project's top, saved/ records the layouts of saved data, and proofs/found keeps the proofs that took a long search. Stet writes both.

The page uses Stet's look, icons, tabs, toasts, zoomable and data_table. It leaves out these parts:

- extra/sortable isn't needed, since the order of the panels means nothing.
- extra/undo isn't needed, since a toast undoes a removal without erasing another tab's work.
- widgets/combobox isn't needed, since the six usual cuts fit in a row of buttons that take one tap.
- extra/gestures takes fingers away from scrolling, which a guide's slider has to allow.
