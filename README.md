# Shared Department Cost Sheet

A web page that passes support departments' costs to the teams they serve, even when the support departments also serve one another. It solves the circular charges exactly (the *reciprocal* method), and shows them beside the *direct* method, which ignores the circles. It has no server, and keeps the sheet in your browser.

It's written in Stet, whose pages are experimental, and has only been tried in Chromium.

    stet run --watch     # serves the page, and needs Node 22.15 or later
    stet test --scripts  # runs the tests, of which the page's need Chromium
    stet prove           # proves the claims
    stet release         # writes the site to site/dist

## Using it

1. Type each department's own cost. Along each support department's row, type how much of its service the others used. You can paste a block from a spreadsheet too.
2. Read what each revenue team finally bears. Select one to break its charge down by original source. The breakdown comes into view. Where it's beside the results it keeps up with them, and scrolls by itself if it's taller than the window, with its Total kept in view.
3. Below those are a picture of the flows, and each support department's equation, full cost and rate. Pick a support department in the picture, by mouse or keyboard, to see only its arrows. Pick it again to see them all.
4. The allocation schedule, at the end, has what to book. If you want ledger codes in the journal, type them down its Account column, or click a cell once and paste them.

**New** has a blank sheet and three examples. **Export** prints, or saves the results, the schedule, its journal or the sheet as CSV, and **Open CSV** reads a sheet in that layout. New and Open CSV ask before they replace a sheet of your own. Ctrl+Z undoes a change.

## The keys and the mouse

These go for both grids, the sheet and the schedule.

- **Typing begins an entry** in place of what the cell had. Enter, F2 or a double click opens the cell as it is. Enter keeps an entry and moves down, and Escape drops it.
- **Any arrow keeps an entry that was begun by typing,** and moves one cell that way if there is one, even with Shift or Ctrl. In an entry that was opened in another way the arrows move the caret, and in the list of kinds they choose. An arrow or Tab refuses a bad entry just as Enter does.
- **Tab and Shift+Tab move one cell along the row,** whether or not an entry is open, and go on to the next or previous row. They leave the grid only from its last or first cell, where Ctrl+End and Ctrl+Home go.
- **A click selects just the cell that's pressed,** and doesn't scroll. It becomes a drag, which selects a block, once the pointer has gone more than four pixels.
- **The cursor and the window stay put when the schedule comes or goes,** and a first visit opens at the top. For that there's always a window's height of page below the sheet. If the schedule goes while the sheet is scrolled out of sight, as after an Undo, the window does move up.

## Closing the month

- **A support department charges each of its users,** other support departments included. The exact charge is its exact full cost × that user's share of its charged usage. The booked charge is whole cents, never negative, and nothing for someone who used none or for the department itself.
- **The accounts clear.** Posted on top of the own costs, the charges leave every support department at zero and every team at its final charge.
- **Each charge, and each total passed on, is less than a cent from exact** if the accounts can clear that way. Otherwise the tolerance is the fewest whole cents that let them, and a note under the schedule gives it. "The circles, solved" shows the total passed on as the full cost.
- **The journal** has an entry for each support department that passes anything on, numbered from 1 in the sheet's order. It credits that department, and then debits each user. It has no lines of zero, and no total.
- **An account code** is optional text, which departments may share. It's part of the sheet. If the sheet has codes but a department in the journal has none, the page names it, and the journal is exported anyway.
- **A code follows its department's name.** After any edit or paste in the sheet, a name that was already in the sheet has the code that it had, in whichever row and whatever its capitals. A new name counts as a rename, and takes its row's code, unless that row's old name is still in the sheet. Then it has no code. So a new department that's pasted over an old one can't be told from a rename, and gets the old one's code.
- **There's no schedule or journal** with no result, with no support department, or if an exact full cost is a trillion dollars or more. In that last case those departments are named in the schedule's place. Codes are kept meanwhile.

## Idle departments

- **A support department is idle** when its own cost is zero or blank and it serves no other department. Use of its own service doesn't count.
- **Being idle doesn't block the result,** or put a department on the list of what does. A department that has a cost and serves nobody blocks too, and so does a closed circle that costs nothing.
- **One that a cost reaches does block,** as when Snow clearing is idle but has 5 kWh of Power. It has nobody to pass that charge on to, and ignoring its usage would change other charges unasked. It's marked stuck, and the page says to clear what it used or give it a user.
- **Otherwise it's marked "idle"** in the grid, and in place of its rate. A note under the results names the idle departments, in the sheet's order.
- **It keeps its place** in the breakdowns, the schedule and the exported results, and has no line in the journal.
- **A new, empty support row changes no charge or booked amount,** not even by an odd cent.
- **Until any usage is typed,** the page says "No usage yet", marks nothing, and has no results to export. That goes for a sheet of teams alone too, once it gets its first support row. A figure for a department's own use counts as typed.

## Its rules

What's proved holds for every sheet. The proofs begin at a sheet's figures, and end at the lines of the results, the schedule and the journal. So these are only tested: reading what's typed, pasted or in a file, handing the right sheet to the calculation, and showing, printing or exporting its answer. So are saving, Undo, the selection, and where a key or a click leads.

Two steps in between aren't proved either: solving the equations, and finding the cents to book. Their answers are checked on every call, as is explained under the table. A failed check stops the calculation, and the table is about the calculations that finish.

| Rule | Proved | Only tested |
|-|-|-|
| Each team bears what the usage says. | A sheet that isn't blocked has just one exact answer. Each final charge, and each of its parts by source, is less than a cent from it. Each direct part is less than a cent from the cost × the team's usage ÷ all the teams' usage. By both methods, a team bears all of its own cost and none of another team's, and pays for no support if it used none. | Which team gets an odd cent. The percentages. |
| The final charges add up to the original costs, to the cent. | They do, and the revenue teams bear it all. The direct method's add up too, counting any "Left with …" lines. Every team has a line in the results, with its own name and charges. Its breakdown has the right line for every support department and for itself, and adds up to its charge. Each source's parts add up to its cost, and none is negative. | The Difference column, and the charge for support alone. |
| Support departments that serve only one another are named, and block the result. | Leaving aside idle departments that no cost reaches, the result is blocked just when some group of support departments serves nobody outside itself. So a closed circle always blocks, whatever it costs, and so does a department that has a cost and serves nobody. Each stuck department is listed once, and nobody else is. The reason given is true: it's in a closed circle with those named, serves nobody, or only serves those that are stuck. | The order of that list. That "No usage yet" takes its place until any usage is typed. |
| Just being idle blocks nothing. | A support department counts as idle just when it has no cost and serves no other. It's never listed or stuck, unless a cost reaches it. If there's a result, it bears nothing, and has no line in the journal. | That a new, empty row moves no cent, wherever it goes. That sheets from before this rule keep their results, schedule and journal. |
| Doubling every usage figure for one service changes nobody's charge. | The result and the booked amounts stay the same, down to each odd cent. **Double row** doubles one row and changes nothing else, or refuses if a figure would be too large. It only says that no charge has changed after a doubling. | That the button picks the cursor's row, and saves the doubled sheet. |
| A rate that isn't zero never shows as zero. | If a rate is given, it's zero just when the full cost is, and is within 0.05% of that cost ÷ the usage. | That a rate is given at all, and not "too large to show". That it's worked out from the right usage, how many decimals it has, and which way a half goes. |
| Adding or removing a department disturbs no other. | Every other department keeps its name, kind, cost, unit and code, and each usage figure stays with its provider and its user. | Where a new one goes, that it's empty, and that names differ. |
| Posting the journal clears the accounts. | On top of the own costs, the journal leaves every support department at zero, and every team at its final charge. The entries are numbered from 1 in the sheet's order, and each balances. Each line credits a department's total passed on, or debits one of its charges, and none is zero. The schedule has those same amounts, beside the right name, code and cost, and its totals add up. | That each charge is less than a cent from exact whenever it can be (see below). The order of an entry's lines, the memos, and naming the departments that have no code. |
| A full cost of a trillion dollars or more is named, and isn't booked. | Just the departments whose full costs come out that large are listed. If none does, a sheet that has a result and a support department is booked. | That the full costs are right (see below). |
| A code stays with its department. | After an edit or a paste in the sheet, a name that was already there has the code that it had. A new name has its row's code, or none if that row's old name is still there. Double row changes no code, and setting a code changes nothing else. | That the edit itself is made, and that no two departments have one name. That a typed or pasted code goes to its own row, and that files keep it. |
| New and Open CSV ask before they replace a sheet of your own. | They only replace it after a yes in the dialog, or after a check has said that it's an untouched example. | That this check looks at the open sheet, and can tell an example from your own work. |
| A file with usage in a team's row gets a warning. | The teams that are found are just those whose rows have a usage figure. A figure in a team's Unit doesn't count. | Naming them, and showing the warning. |

**The solver is checked on every call.** Its answer is put back into the equations, and it's proved that only a right answer passes. So a fault in the solver would give no result, and never a wrong one. It's also proved that working out the final charges always ends, and that only the solver can make it fail, short of running out of memory or stack.

That the solver does find its answer is only tested. It's compared with a model that works another way: on every pattern of service among three support departments and two teams, on random sheets of up to 36 departments, and on full sheets of the largest figures.

**The booked cents are checked on every call too.** It's proved that they only pass if no charge is negative, nobody is charged for a service that they didn't use, and every account clears. Each charge and each total passed on must also be within the tolerance. But the check takes the tolerance and the full costs on trust, so it doesn't prove that a charge is near its exact amount.

That the full costs are right, that the cents are always found, and that no smaller tolerance would do are only tested. They're compared with a model that works another way, on sheets of up to six support departments. Larger random sheets are tested to clear. That making the lines, the working and the journal never fails is only tested too.

## Known limits

REVIEWS.md has an example of each.

- **Usage that's pasted in a row that the same paste makes a team** isn't refused. It's hidden and not charged, with no warning.
- **A code keeps its no-break spaces,** and one of those alone counts as a code, so its department isn't named as having none.
- **A column of codes that's pasted into an open Account cell** becomes one code.
- **Names and codes that are pasted together into the schedule** go by row. The names are skipped, even if they aren't the rows'.
- **Moving up a long grid can put the cursor behind headings** that wrap.
- **Long names are cut short** in the grids on screen, so two may look alike.
- **Some damaged files open with no warning:** one with a cost in a team's Unit, one with an unquoted `1,200` as usage or `1,20,000` as a cost, and one that's cut short inside its last figure.
- **A code such as `-A1` is exported as `'-A1`,** in the journal too, so a ledger that imports it gets another code.

## What was decided where the brief is silent

- **The simpler method** is the direct one, and not step-down. It can't pass on the cost of a department that serves no team directly, so that cost gets a line of its own, "Left with …".
- **A final charge includes the team's own cost.** The breakdown and the picture give the charge for support alone.
- **Odd cents** go where they bring the teams' totals nearest to exact, so now and then a figure is rounded the less obvious way. Ties depend on the order of the rows. Rates and percentages are rounded only for show, and so are full costs when there's no schedule.
- **The schedule's odd cents** go where they make the least error in all, within the tolerance. So amounts stay near exact where they can, even if one of them needs a wider tolerance.
- **A code** loses the ordinary spaces round it, and is otherwise kept as it's typed, even if it's a dash. The row of totals takes none, and a paste that runs into it is refused whole.
- **A sheet's file has its codes in the second column,** headed Account, so that they can't be taken for a department of that name. A spreadsheet that opens any of the files may drop the codes' leading zeros. A code or a name that a spreadsheet would run as a formula, such as `=A1`, is written with a ' before it.
- **A memo** has the usage as the grid shows it, as in "5,003 hours of Head office", or "60 of Power" if there's no unit.
- **Departments with no code** are named under the schedule, and again when the journal is exported. An export that isn't offered is grayed out in the menu.
- **The pick in the picture** follows a rename, and all the arrows show again if its department goes or another sheet is opened.
- **A rate** has the fewest decimals, four at least, at which it rounds half up to four significant digits: $0.0001480, or $0.1000 for 0.09996. Only a rate of exactly zero is $0.0000.
- **A department's use of its own service** can be typed, but isn't charged. It couldn't change a final charge.
- **A service that costs nothing may have an idle user,** or only idle users, since no cost is stuck there. That goes by the full cost, so it mustn't use a service that costs something either. If every support department is idle, there's a schedule with no charges, and the journal has only its headings.
- **A revenue team charges nobody.** Usage that's typed or pasted in a row that's already a team's is refused, along with the rest of the paste. If a support department is made a team, even by that paste, its row of usage is kept but ignored, and so is a team's row in a CSV file. Once such a file has opened, a warning names each team whose row has a figure other than zero. It stays until it's dismissed, the sheet changes in any tab, or the page is reloaded.
- **Amounts are dollars,** written as 1,234.50. A cost has whole cents, and usage has up to four decimals. Both run from 0 to under a trillion, so a net credit can't be entered. A lone dash (-, – or —), with or without spaces and a "$" on either side, is a blank there and in a team's unit, whether it's typed, pasted or in a file. Anything else in an amount's cell is refused, and never rounded.
- **In a file, an amount with commas needs quotes.** A file is refused if a row's cost is one to three digits and its unit is three digits, as in `310,000` or `$310,000.50`. A usage figure that's split by a comma can't always be told from two figures, so that isn't caught: an unquoted `1,200` is read as 1 and 200, and moves the rest of its row along, unless that puts a figure outside the departments' columns.
- **A sheet holds up to 36 departments,** with different names, though two may differ only in their inner spaces. At that size an edit takes from half a second to a second, and longer if the usage figures are huge.
- **A printout has every cost, unit and charged usage figure,** whole, on landscape Letter or A4. Columns that don't fit go on in further blocks, each with the support departments' names beside it and the users' names over it. The schedule is printed in the same way, with every department's name beside each block. A long name, unit or code wraps.
- **On paper the panels follow one another,** with nothing covered, no page blank and no heading left alone. The picture fits on one page. A tall one is squashed, with each name and amount on one line. As on the screen, it shortens a name of more than 17 letters.
- **Checking the solver on every call is enough,** without a proof that it finds its answer. So is trying the page in Chromium alone.
- **A browser has one sheet,** which its tabs share. A tab that has missed another's change shows that, and asks you to make yours again. The selection follows a team that's renamed in any tab. But a tab that was frozen while the team was renamed and rows came or went can't tell which it is, and selects another. Undo goes back 200 steps, and starts afresh after a reload or a change in another tab.
- **Each change is saved as it's entered.** The browser asks before you leave with a cell, a code or the title half typed, or after a save has failed.

## The code

- site/src/rules has the calculation. Begin at methods.stet, which claims the brief's three rules. shares.stet defines an exact share, and fairness.stet claims what that means for a team. idle.stet finds the idle departments that no cost reaches. booking.stet checks the cents that clearing.stet finds, and journal.stet claims that posting them clears the accounts. The lemmas are in its proofs/ folder.
- site/src/state.stet has the open sheet and every change to it.
- site/src/views draws the page, and the .tests files in site/src try it as a person would.
- test/printout.mjs prints sheets to PDF and reads the real pages. slow/printouts.mjs does so for many more, and takes about a quarter of an hour, so run it by hand after a change to the print styles.

Every table is Stet's extra/data_table, and the sheet and the schedule are its grids. A grid only edits and copies a record's fields, so views/grid_row.stet lays the usage out in 36 of them, and views/schedule_row.stet the charges. views/steady_grid.stet gives both grids the keys and clicks above. On paper, views/printed_sheet.stet takes the grids' place. The page also uses extra/undo, uploads, icons, and the widgets for dialogs, menus, toasts, tooltips and shortcuts. It leaves out extra/sortable, which doesn't suit a table's rows. The warning about a file is an alert and not a toast, since it has to go when the sheet changes. Stet has no part for charts, so the picture is SVG.
