# Net Panel Cutting

A page for a net yard. Type a panel's mesh counts and edge cuts, and it draws every knot, gives the finishing width, finds the cut for a taper, and shows where a seam takes up two meshes together. It has no server, and keeps your work in the browser.

It's written in Stet, whose pages are experimental. It has only been tried in Chromium, and hasn't been checked by a net maker.

    stet run --watch    # serves the page, and needs Node 22.15 or later
    stet prove          # proves the claims
    stet test           # runs the tests
    stet release        # writes the site to site/dist

## Using it

- **Panels.** Type the top width and the depth in meshes (`24`, `24.5` or `24½`), and a cut for each edge. Or type the width that you want to finish at, and use the cuts that it suggests. Below the drawing, "Next cut" keeps your place along each edge.
- **Seams.** Choose two edges. Each is a panel's top, bottom or side, or an edge of the old net that you've counted. You get a pattern to call out, and a drawing with every mesh numbered.
- **Cutting sheet.** All the panels and seams, ready to print.

A **point** (`P`, or `N`) goes one mesh straight down. A **bar** (`B`) goes half a mesh down and half a mesh across. `1P2B` is a point and then two bars, over and over. `AP` is all points, `AB` is all bars, and `(1P1B)x3 1P2B` mixes two rates.

## How it counts

The brief leaves these open, and a yard may have other habits.

- A cut starts at the top, and stops where the depth runs out, even in the middle of a repeat or a point.
- A row's width is its number of knots. A knot that's right on the line of the edge, as a point's is, counts as half.
- A top width's odd half mesh is at its right end. That edge starts halfway through its cut's first point. If it's all bars, it runs along a line of knots, so it keeps its half.
- A panel is at least one mesh wide in every row. A typed count is from 1 to 1000 meshes.
- There are no sideways mesh cuts (`T` or `M`), so a taper that's steeper than all bars is impossible.
- In a seam, an odd half mesh is taken up like a whole one. Two halves at the ends of a bottom row count as one mesh, and the page says to tie the first in with the starting knot. A side has as many meshes as its panel is deep.
- A join takes up two meshes at most, so a seam is refused if one edge is more than twice the other.

## What's proved

These hold for every input, for calls that return. The code is in site/src/rules.

- **Widths are exact.** Every row's width is the top width, less or plus half a mesh for each bar above it. A panel is refused just when some row would be under one mesh (panel.stet, edge.stet). That an edge repeats its points and bars in the written order is only tested.
- **The knots agree with the count.** The knots that are laid out for a row are just those between its edges, and they add up to its width (twine.stet).
- **A suggested taper finishes at exactly the wanted width,** with the same top and depth, and leaves alone an edge that it was told to keep (taper.stet, rate.stet).
- **An impossible taper is refused.** One is only called too steep if no mix of points and bars could make it. On both edges, every other taper gets a cut. On one edge, it's also refused if the suggested cut would run into the edge that's kept, though an uneven cut might not.
- **A seam uses every mesh of both edges once,** in order, with one or two of the longer edge in each join. It's refused just when one edge is more than twice the other (seam.stet).
- **Doubles are as even as they can be.** Any two stretches with the same number of joins differ by one double at most, and each join is as near to its fair place as whole meshes allow (seam.stet).

## What's only tested

- Reading and writing counts and notation, which a suggested cut goes through when it's used.
- That the twine that's drawn is every bar between two knots and nothing else, and that a point cuts two legs and a bar one.
- That a suggested edge keeps within a mesh and a half of a straight line, for every taper up to 40 meshes deep and a few at 1000, and that two edges share a taper equally. Its repeat is short, but may not be the shortest.
- Measuring a seam's edges from its panels, and that the pattern in words gives the same joins.
- All that the page shows and does: figures, drawings, guides, the sheet, saving, Undo, two tabs at once, and fitting a phone.

Printing on paper isn't tested. A panel of hundreds of meshes takes a moment to draw, and its knots show once you zoom in.

## The code

In site/src, rules/ has no vars or views. yard.stet has the saved state, drawing/ makes the SVG, and panels/, seams/ and sheet/ are the three screens.

It uses Stet's look, icons, tabs, toasts, zoomable and data_table. These parts were left out:

- extra/sortable, since the order of the panels means nothing.
- extra/undo, since only a removal needs undoing, and a toast does that without erasing another tab's work.
- widgets/combobox, since the six usual cuts fit in a row of buttons that take one tap.
