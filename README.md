# Shared Department Cost Sheet

This web page passes support departments' costs to the revenue teams they serve, even when the support departments also serve one another. You type each department's own cost, and who used how much of whose service. The page shows what each team finally bears, and gives you the journal that books it.

It solves the circular charges exactly, which is the *reciprocal* method. Beside that it shows the simpler *direct* method, which ignores what support departments use. It has no server, and keeps your sheet in your browser.

## Starting the page

The page is written in Stet, and needs Node 22.15 or later. Run this in the project's folder, and open http://127.0.0.1:8080.

    stet run --watch

`stet release` writes a copy that you can host to site/dist. Stet's pages are experimental, and this one has only been tried in Chromium.

## Closing a month

In this example, IT and HR serve each other and two teams. IT gave 20 hours to HR, 60 to Books and 20 to Maps. HR looked after 10 desks in IT, 2 in Books and 8 in Maps.

**1. Open the month's sheet.** Save these lines as `March.csv`. Click **Open CSV** and choose that file. If the page asks whether to replace your sheet, click **Replace**.

```csv
Department,Account,Kind,Own cost,Unit,IT,HR,Books,Maps
IT,0410,Support,7000,hours,,20,60,20
HR,0420,Support,4000,desks,10,,2,8
Books,5100,Revenue,20000
Maps,5200,Revenue,10000
```

**2. Read the final charges** under "What each team finally bears".

| Select a team | Final charge | Direct method | Difference |
|-|-|-|-|
| Books | $26,600.00 | $26,050.00 | +$550.00 |
| Maps | $14,400.00 | $14,950.00 | −$550.00 |
| Total | $41,000.00 | $41,000.00 | $0.00 |

The methods differ because half of HR's work is for IT, which mostly serves Books. With what they charge each other, IT's *full cost* is $10,000.00 and HR's is $6,000.00. Books bears 60% of the first and 10% of the second, on top of its own cost.

Click a team to break its charge down by original source. Further down are a picture of the flows, each support department's equation and rate, and the allocation schedule, which has what to book.

**3. Export the journal.** Click **Export**, and then **Journal as CSV**. You get `March - journal.csv`, which you can post to your ledger.

```csv
Entry,Account,Department,Debit,Credit,Memo
1,0410,IT,,10000.00,Charged to users
1,0420,HR,2000.00,,20 hours of IT
1,5100,Books,6000.00,,60 hours of IT
1,5200,Maps,2000.00,,20 hours of IT
2,0420,HR,,6000.00,Charged to users
2,0410,IT,3000.00,,10 desks of HR
2,5100,Books,600.00,,2 desks of HR
2,5200,Maps,2400.00,,8 desks of HR
```

You don't need a file for your own month. **New** has a blank sheet and three examples, and you can type in the sheet or paste a block from a spreadsheet. Ledger codes go down the schedule's Account column. **Export** also prints, and saves the results, the schedule or the sheet as CSV.

## How far you can rely on it

### What is proved

These hold for every sheet whose calculation finishes. The proofs begin at a sheet's figures, and end at the lines of the results, the schedule and the journal.

- **Each team bears what the usage says.** A sheet that isn't blocked has just one exact answer. Each final charge, and each of its parts by source, is less than a cent from it. Each direct part is less than a cent from the cost × the team's usage ÷ all the teams' usage. By both methods, a team bears all of its own cost and none of another team's, and pays for no support if it used none.
- **The final charges add up to the original costs, to the cent,** and the teams bear it all. The direct method's add up too, counting any "Left with …" lines. Each source's parts add up to its cost, and none is negative.
- **Every team has a line in the results,** with its own name and charges. Its breakdown has the right line for every support department and for itself, and adds up to its charge.
- **Support departments that serve only one another are named, and block the result.** Leaving aside idle departments that no cost reaches, the result is blocked just when some group of support departments serves nobody outside itself. Each stuck department is listed once, and nobody else is. The reason given is true: it's in a closed circle with those named, serves nobody, or only serves those that are stuck.
- **Just being idle blocks nothing.** A support department counts as idle just when it has no cost and serves no other. It's never listed or stuck, unless a cost reaches it. If there's a result, it bears nothing, and has no line in the journal.
- **Doubling every usage figure for one service changes nobody's charge,** and no booked amount, down to each odd cent. **Double row** doubles one row and changes nothing else, or refuses if a figure would be too large. It only says that no charge has changed after a doubling.
- **Posting the journal clears the accounts.** On top of the own costs, it leaves every support department at zero, and every team at its final charge. The entries are numbered from 1 in the sheet's order, and each balances. Each line credits a department's total passed on, or debits one of its charges, and none is zero. The schedule's lines have those same amounts, with the right name, code and cost, and its totals add up.
- **A full cost of a trillion dollars or more is named, and isn't booked.** Just the departments whose full costs come out that large are listed. If none does, a sheet that has a result and a support department is booked.
- **A rate that's given is zero just when the full cost is,** and is within 0.05% of that cost ÷ the usage.
- **Adding or removing a department disturbs no other.** The others keep their names, kinds, costs, units and codes, and each usage figure stays with its provider and its user.
- **A code follows its department's name** through any edit or paste in the sheet. A new name has its row's code, or none if that row's old name is still there. Setting a code changes nothing else.
- **New and Open CSV only replace a sheet** after a yes in the dialog, or after a check has said that it's an untouched example.
- **The teams that are found for a file's warning** are just those whose rows have a usage figure.

### What is checked on each call

Two steps aren't proved, so the page checks their answers each time. A failed check stops the calculation.

- **The solver's answer** is put back into the equations, and it's proved that only a right answer passes. So a fault in the solver would give no result, and never a wrong one. It's also proved that working out the final charges always ends, and that only the solver can make it fail, short of running out of memory or stack.
- **The booked cents** are proved to pass only if no charge is negative, nobody is charged for a service that they didn't use, and every account clears. Each charge and each total passed on must also be within the schedule's tolerance. The check takes the tolerance and the full costs on trust, so it doesn't prove that a charge is near its exact amount.

### What is only tested

Every rule that isn't named above is only tested, including these.

- **The solver finds its answer.** It's compared with a model that works another way, on every pattern of service among three support departments and two teams, on random sheets of up to 36 departments, and on full sheets of the largest figures.
- **The full costs are right, the cents to book are always found, and no smaller tolerance would do.** They're compared with a model that works another way, on sheets of up to six support departments. Larger random sheets are tested to clear. Tests alone show that making the lines, the equations and the journal never fails.
- **The right sheet reaches the calculation.** That covers reading what's typed, pasted or in a file, making the edit, keeping names different, putting a code in its own row, and which row a button acts on. It also covers saving, Undo, and telling an example from your own work.
- **The answer is shown, printed and exported as it was worked out.** That covers the schedule's columns, the notes, warnings and memos, the order of what's listed, the selection, and where a key or a click leads.
- **The lesser figures are right.** These are the percentages, the Difference column, the charge for support alone, and which team gets an odd cent. Tests alone show that a rate is given at all, uses the right usage and is rounded as described, and that a new, empty row moves no cent.

## The rules

### The sheet

- A sheet holds up to 36 departments. Their names have to differ by more than their capitals, though two may differ only in their inner spaces.
- Amounts are dollars, written as 1,234.50. A cost has whole cents, and usage has up to four decimals. Both run from 0 to under a trillion, so a net credit can't be entered.
- A lone dash (-, – or —), with or without spaces and a "$" on either side, is a blank in an amount's cell or a team's unit, whether it's typed, pasted or in a file. Anything else that isn't an amount is refused, and never rounded.
- A department's use of its own service can be typed, but isn't charged, since it couldn't change a final charge.
- A revenue team charges nobody. Usage that's typed or pasted in a row that's already a team's is refused, along with the rest of the paste. If a support department is made a team, its usage is kept but ignored.

### The results

- A final charge includes the team's own cost. The breakdown and the picture give the charge for support alone.
- The simpler method is the direct one, and not step-down. It can't pass on the cost of a department that serves no team directly, so that cost gets a line of its own, "Left with …".
- Odd cents go where they bring the teams' totals nearest to exact, so now and then a figure is rounded the less obvious way. Ties depend on the order of the rows.
- A rate has the fewest decimals, four at least, at which it rounds half up to four significant digits, as in $0.0001480, or $0.1000 for 0.09996. Only a rate of exactly zero is $0.0000.
- Rates and percentages are rounded only for show. "The circles, solved" gives the schedule's total passed on as the full cost, or rounds the exact one if there's no schedule.

### Stuck and idle departments

- Until any usage is typed, the page says "No usage yet", marks nothing, and has no results to export. That goes for a sheet of teams alone too, once it gets its first support row. A figure for a department's own use counts as typed.
- A closed circle blocks the result, even if it costs nothing. So does a support department that has a cost and serves nobody. They're named, and marked "stuck".
- A support department is *idle* when its own cost is zero or blank, and it serves no department but itself. It's marked "idle" in the sheet and in place of its rate, and a note under the results names the idle departments in the sheet's order.
- An idle department keeps its place in the breakdowns, the schedule and the exported results. A new, empty support row is idle, and changes no charge or booked amount, not even by an odd cent.
- An idle department only blocks the result if a cost reaches it, since it has nobody to pass that on to. Then it's marked "stuck", and the page says to clear what it used or give it a user. A service may have idle users, or only idle users, if it has no cost and none reaches it.

### The schedule and the journal

- A support department charges each of its users, other support departments included. The exact charge is its exact full cost × that user's share of its charged usage. The booked charge is that in whole cents.
- Each charge, and each total passed on, is less than a cent from exact if the accounts can clear that way. Otherwise the *tolerance* is the fewest whole cents that let them, and a note under the schedule gives it. Within the tolerance, odd cents go where they make the least error in all.
- The journal has an entry for each support department that passes anything on. It credits that department, and then debits each user. It has no total. If every support department is idle, the schedule has no charges, and the journal has only its headings.
- A memo has the usage as the sheet shows it, as in "5,003 hours of Head office", or "60 of Power" if there's no unit.
- There's no schedule or journal if there's no result or no support department. Nor is there if an exact full cost is a trillion dollars or more, and then those departments are named in the schedule's place.

### Ledger codes

- A code is optional text, which departments may share. It's part of the sheet, so it's saved, and is kept while there's no schedule.
- Type codes down the schedule's Account column, or click a cell once and paste them. The row of totals takes none, and a paste that runs into it is refused whole.
- A code loses the ordinary spaces round it, and is otherwise kept as it's typed, even if it's a dash.
- After any edit or paste in the sheet, a name that was already there has the code that it had, in whichever row and whatever its capitals. A new name takes its row's code, unless that row's old name is still in the sheet, in which case it has none. So a new department that's pasted over an old one counts as a rename, and gets the old one's code.
- If the sheet has codes but a department in the journal has none, the page names it under the schedule and again on export. The journal is exported anyway.
- A sheet's file has its codes in the second column, headed Account, so that they can't be taken for a department of that name. A spreadsheet that opens any of the files may drop their leading zeros.

### Files

- **Open CSV** reads the layout that **Sheet as CSV** writes, which is the example's. An export that isn't offered is grayed out in the menu.
- An amount with commas needs quotes. A file is refused if a row's cost is one to three digits and its unit is three digits, as with an unquoted `310,000` or `$310,000.50`.
- Usage in a team's row is kept but ignored. Once the file has opened, a warning names each team that has a usage figure other than zero. It stays until it's dismissed, the sheet changes in any tab, or the page is reloaded.
- A code or a name that a spreadsheet would run as a formula, such as `=A1`, is written with a ' before it.

### Saving and Undo

- A browser has one sheet, which its tabs share. New and Open CSV ask before they replace a sheet of your own.
- Each change is saved as it's entered. The browser asks before you leave with a cell, a code or the title half typed, or after a save has failed.
- A tab that has missed another's change shows that change, and asks you to make yours again.
- Ctrl+Z undoes a change. Undo goes back 200 steps, and starts afresh after a reload or a change in another tab.

### Selecting

- Selecting a team brings its breakdown into view. Where that's beside the results it keeps up with them, and scrolls by itself if it's taller than the window, with its Total kept in view.
- Pick a support department in the picture, by mouse or keyboard, to see only its arrows. All the arrows show if you pick it again, if it goes, or if another sheet is opened.
- The selection and the pick follow a rename in any tab. But a tab that was frozen while the team was renamed and rows came or went can't tell which it is, and selects another.

### The keys and the mouse

These go for both grids, the sheet and the schedule.

- Typing begins an entry in place of what the cell had. Enter, F2 or a double click opens the cell as it is. Enter keeps an entry and moves down, and Escape drops it.
- Any arrow, even with Shift or Ctrl, keeps an entry that was begun by typing, and moves one cell that way if there is one. In any other entry the arrows move the caret, and in the list of kinds they choose.
- Tab and Shift+Tab move one cell along the row, whether or not an entry is open, and go on to the next or previous row. They leave the grid only from its last or first cell, where Ctrl+End and Ctrl+Home go. An arrow or Tab refuses a bad entry just as Enter does.
- A click selects just the cell that's pressed, and doesn't scroll. It becomes a drag, which selects a block, once the pointer has gone more than four pixels.
- A first visit opens at the top, and the cursor and the window stay put when the schedule comes or goes. For that there's always a window's height of page below the sheet. The window does move up if the schedule goes while the sheet is out of sight, as after an Undo.

### Printing

- A printout has every cost, unit and charged usage figure, whole, on landscape Letter or A4. A long name, unit or code wraps.
- Columns that don't fit go on in further blocks. Each of the sheet's has the support departments' names beside it and the users' names over it, and each of the schedule's has every department's name beside it.
- The panels follow one another, with nothing covered, no page blank and no heading left alone.
- The picture fits on one page. A tall one is squashed, with each name and amount on one line. As on the screen, it shortens a name of more than 17 letters.

## Known limits

- **A paste that makes a row a team can hide usage in it.** If you paste a support department's row with the kind Revenue and 30 under IT, the 30 is kept but isn't shown or charged, and there's no warning.
- **Some damaged files open with no warning.**
  - In `Maps,5200,Revenue,,10000` the cost is one cell too far along, in the Unit, so Maps costs nothing.
  - An unquoted `1,20,000` as a cost is read as $1.
  - An unquoted `1,200` as usage is read as 1 and 200, and moves the rest of its row along. It's only refused if that puts a figure outside the departments' columns.
  - If a file is cut short inside its last figure, what's left is read, so `10000` may become `10`.
- **A code keeps its no-break spaces,** which cells from a web report often have. One of those alone looks empty but counts as a code, so its department isn't named as having none.
- **A column of codes that's pasted into an open Account cell becomes one code,** such as `0410 0420`. Click the cell just once before you paste.
- **Names and codes that are pasted together into the schedule go by row.** The names are skipped, so if you paste Maps and then Books over Books and then Maps, each gets the other's code.
- **A code such as `-A1` is exported as `'-A1`,** in the journal too, so a ledger that imports the file gets another code.
- **Moving up a long grid can put the cursor behind the headings,** if long names make those wrap. You then type in a row that you can't see.
- **Long names are cut short in the grids on screen,** so two that only differ at the end may look alike.
- **A full sheet is slow.** With 36 departments an edit takes from half a second to a second, and longer if the usage figures are huge.

## The code

    stet test --scripts  # runs the tests, of which the page's need Chromium
    stet prove           # proves the claims

- site/src/rules has the calculation. Begin at methods.stet, which claims the three rules of SPEC.md. shares.stet defines an exact share, and fairness.stet claims what that means for a team. booking.stet checks the cents that clearing.stet finds, and journal.stet claims that posting them clears the accounts. The lemmas are in its proofs/ folder.
- site/src/state.stet has the open sheet and every change to it. rules/selection.stet says how the selection follows those changes.
- site/src/views draws the page. Both grids use steady_grid.stet and the grid_ files, while the sheet_ and schedule files each serve one. On paper, printed_sheet.stet takes the grids' place.
- The .tests files in site/src try the page as a person would, with the helpers in steps.tests. One of them follows this file's example.
- test/printout.mjs prints sheets to PDF and reads the real pages. slow/printouts.mjs does so for many more, and takes about a quarter of an hour, so run it by hand after a change to the print styles.

Every table is Stet's extra/data_table. The page also uses extra/undo, uploads, icons, and the widgets for dialogs, menus, toasts, tooltips and shortcuts. Rows can't be dragged, since extra/sortable doesn't suit a table. A file's warning is an alert, since a toast wouldn't go when the sheet changes. The picture is SVG, since Stet has no part for charts.
