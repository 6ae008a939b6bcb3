# Shared Department Cost Sheet

A web page that passes support departments' costs to the teams they serve, even when the support departments also serve one another. It solves the circular charges exactly (the *reciprocal* method), and shows them beside the *direct* method, which ignores the circles. It has no server, and keeps the sheet in your browser.

It's written in Stet, whose pages are experimental, and has only been tried in Chromium.

    stet run --watch    # serves the page, and needs Node 22.15 or later
    stet test           # runs the tests, of which the page's need Chromium
    stet prove          # proves the claims
    stet release        # writes the site to site/dist

## Using it

1. Type each department's own cost. Along each support department's row, type how much of its service the others used. The grid has a spreadsheet's keys, and you can paste a block into it.
2. Read what each revenue team finally bears. Select one to break its charge down by original source.
3. Below those are a picture of the flows, and each support department's equation, full cost and rate.

**New** has a blank sheet and three examples. **Export** prints, or saves the results or the sheet as CSV, and **Open CSV** reads a sheet in that layout. Ctrl+Z undoes a change.

## Its rules

The proofs are about the calculation, in site/src/rules, and cover each call that returns. That it does return, and that the page reads what's typed and shows what's calculated, is only tested.

| Rule | Proved | Only tested |
|-|-|-|
| The final charges add up to the original costs, to the cent. | They do, by both methods. In the final result the revenue teams bear it all. Each charge is the sum of its parts by source, each source's parts add up to its cost, and no part is negative. | Copying those figures to the tables, the picture and the CSV. |
| Support departments that serve only one another are named, and block the result. | The result is blocked exactly when some group of support departments serves nobody outside itself. The departments found to be stuck are just the members of such groups. | Sorting them into circles, and naming them. |
| Doubling every usage figure for one service changes nobody's charge. | Two sheets that differ only in that way have the same result, down to each odd cent. | That **Double row**, which lets you try it, doubles the right figures. |

It isn't proved that each team gets the *right* share. The equations are solved in exact fractions, and the answer is checked against them on every call. Tests on random sheets compare each charge, and each part of one, with a model that works another way, and expect it to be less than a cent from exact. Saving, Undo and files are only tested.

## What was decided where the brief is silent

- **The simpler method** is the direct one, and not step-down. It can't pass on the cost of a department that serves no team directly, so that cost gets a line of its own, "Left with …".
- **A final charge includes the team's own cost.** The breakdown and the picture give the charge for support alone.
- **Odd cents** go where they bring the teams' totals nearest to exact, so now and then a figure is rounded the less obvious way. Ties depend on the order of the rows. Full costs, rates and percentages are rounded only for show.
- **A department's use of its own service** can be typed, but isn't charged. It couldn't change a final charge.
- **A support department that serves nobody** blocks the result too. So does a closed circle that costs nothing.
- **A revenue team charges nobody.** If a support department is made a team, its row of usage is kept but ignored.
- **Amounts are dollars,** written as 1,234.50. A cost has whole cents, and usage has up to four decimals. Both run from 0 to under a trillion, so a net credit can't be entered. Anything else is refused, and never rounded.
- **A sheet holds up to 36 departments,** with different names. At that size an edit takes about half a second, and longer if the usage figures are huge. A very wide grid doesn't fit on paper, so export it instead.
- **A browser has one sheet,** which its tabs share. Undo goes back 200 steps, and starts afresh after a reload or a change in another tab.

## The code

- site/src/rules has the calculation. Begin at methods.stet, which claims the three rules.
- site/src/state.stet has the open sheet and every change to it.
- site/src/views draws the page, and the .tests files in site/src try it as a person would.

Every table is Stet's extra/data_table, and the sheet is its grid. That only edits a record's fields, so views/grid_row.stet lays the usage out in 36 of them. The page also uses extra/undo, uploads, icons, and the widgets for menus, toasts, tooltips and shortcuts. It leaves out extra/sortable, which doesn't suit a table's rows, and widgets/dialog, since Undo takes the place of asking "Are you sure?". Stet has no part for charts, so the picture is SVG.
