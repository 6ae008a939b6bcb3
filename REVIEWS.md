# Reviews

## 2027-01-08, at 439d406

I tried the built page in Chromium, with real key events, the clipboard, files and printing to PDF. I found four bugs, none of them in the arithmetic.

- **The arithmetic.** I opened 1,246 random sheets of 3 to 36 departments, with ties, idle rows, thin circles and the largest usage figures. Their marks, results, schedules, journals and rates all agreed with a separate model in exact fractions. None needed a tolerance over a cent, so I tried one that does by hand. Add support and Double row moved none of its cents.
- **What went well besides:** fast typing, pastes that are ragged or don't fit, leaving an entry by mouse, awkward names and codes through a file and back, malformed files, Undo, two tabs, and killing the browser. The slowest edit, with 35 support departments and the largest figures, took 3.6 s.

The July file below is this one:

    Department,Account,Kind,Own cost,Unit,Snow clearing,Power,Repairs,Mill,Shop
    Snow clearing,,Support,,hours,8
    Power,0410,Support,9000,kWh,,5,10,60,30
    Repairs,0420,Support,4000,hours,,20,,30,50
    Mill,5100-01,Revenue,20000
    Shop,5200-01,Revenue,10000

### Bugs, worst first

**1. Usage that's pasted in a team's row is dropped without a word, if that row was a support department's.**
- *Input:* choose New, Blank sheet, and paste this at the first name, with a tab for each `|`. Books's 30 hours of IT are the wrong way round, in its row.

      IT|Support|1000|hours|||1|3
      Books|Revenue|5000||30|||
      Maps|Revenue|2000|||||
      Atlas|Revenue|1000|||||

- *Right answer:* the paste is refused. README.md says that usage pasted in a team's row "is refused, along with the rest of the paste". It is if Books is the third row, and the same table in a file gets a warning.
- *What it did:* it said "Changed 13 cells". The 30 shows nowhere in the grid, though Sheet as CSV has it. Books bears $5,000.00, with nothing for IT, and Maps and Atlas pay for all of IT.

**2. On a printout with eleven teams or more, the panels are printed over one another.**
- *Input:* every department costs $100,000, and each support department gives 1,000 hours to each of the others. Print on landscape Letter, and look at the real pages.
- *Right answer:* nothing hides anything else, as with five support departments and eight teams. No owner would hand these pages to an auditor.
- *What it did:*
  - With 3 support departments and 12 teams, the breakdown hides "Adds up to the original costs". The picture's heading is alone on page 4, "The circles, solved" is on page 5, and the picture is on page 6. The schedule hides its last two teams. A4, and 11 teams, go the same way.
  - With 3 and 22, the results hide the breakdown's heading. So on page 5 the first team's breakdown, with no title, follows straight on from the last team's line and the Total.
  - With 12 and 24, as in the ticket's case 7, page 11 is blank. "The circles, solved" hides 9 of the picture's support departments and 13 of its teams.
  - I saw no figure lost from the printed sheet or schedule themselves.

**3. An arrow key doesn't end an entry, so two figures run together.**
- *Input:* in the print works, click Computer support's cost, and type `100`, ↓, `200`, Enter.
- *Right answer:* Computer support costs $100.00 and Personnel office $200.00. README.md says that "the grid has a spreadsheet's keys", and in a spreadsheet an arrow keeps an entry that was begun by typing, and moves on.
- *What it did:* it saved $100,200.00 for Computer support, and left Personnel office as it was. Along a row of usage, `7`, →, `8`, Enter saves 78.

**4. A code keeps its no-break spaces, and one of those alone counts as a code.** Cells that a spreadsheet got from a web report often have them.
- *Input:* open the July file. Paste two lines at Power's Account: `0410` followed by U+00A0, and then U+00A0 alone.
- *Right answer:* Power's code is `0410`, and the page says "The journal has no account code for Repairs", as it does with plain spaces. README.md says that a code "loses the spaces round it". The page already takes U+00A0 for a blank name.
- *What it did:* the journal has `0410` and U+00A0 for Power's account, and U+00A0 for Repairs'. Repairs' cell looks empty, and there's no warning.

### For the owner to decide

1. **Should an idle department that uses a service block the month?** This is README.md's open question. Give Snow clearing 5 kWh of Power in the July file: it's marked stuck, and there's no result or journal. A seasonal department that keeps its floor space would meet this every idle month.
2. **Should a file be warned about when a team's Unit has a figure?** The grid hides that cell. `Mill,5100-01,Revenue,,20000`, with its cost one cell too far along, opens with no warning, and Mill bears $7,500.00 and not $27,500.00. An unquoted `1,20,000` is read as $1.
3. **Is it still acceptable that some damaged files open with no warning?** README.md names the first case. If Repairs' row ends `,20,,1,200`, meaning 1,200 hours to Mill, Mill gets 1 and Shop 200. And the July file, cut four bytes short, gives Shop a cost of $10.
4. **Should the journal have codes exactly as they're typed?** The codes `-A1` and `-` are written as `'-A1` and `'-`. That's safe in a spreadsheet, but a ledger that imports the file gets another code.
5. **Should long names wrap in the grid and the schedule?** "Manufacturing engineering, north site" and "…, south site" are cut short before they differ, in the rows where costs and codes are typed.

## 2027-01-08, a second look, at dc4a5d6

I tried the built page in headless Chromium at 1280 × 800, with real mouse and key events, where the first review hadn't looked. I found four more bugs, all in how the grids take input. I didn't try the first four again, as the code hasn't changed. The July file is the one above.

- **Tolerances over a cent.** I opened 186 random sheets of up to 36 departments, made to be hard to clear, of which 48 needed a tolerance of 2 to 4 cents. By a separate model in exact fractions, every schedule cleared, every amount was within its tolerance, and no smaller tolerance would have done. I gave 41 of the 48 an idle row at a random place, and it moved no cent.
- **What went well besides:** Undo and Redo with the focus outside the grids, a rename followed at once by a click or Remove row, scrolling away from an open entry, filling and clearing a block, odd numbers and quotes in a paste, and opening a file while an entry is open or another tab edits. Files in other encodings, with semicolons, with a Total row or with their content twice are refused with a reason.

### Bugs, worst first

**1. A click in a grid that's partly off the screen can land on another department, whose cost or code is then overwritten.** It happens on the click that gives a grid the focus. The page jumps while the button is down, and a block is selected, though the mouse hasn't moved.
- *Input:*
  - Load the print works, and scroll down about 255 pixels, so that Building staff is the top row in view and the results show whole. Click Books's cost, and type `320000`, Enter.
  - Open the July file, and scroll until the schedule's rows show as far as Mill. Click Power's Account, and type `0499`, Enter. Or click it, and paste `0499`.
- *Right answer:* Books costs $320,000.00, and Power's code is `0499`. Nothing else changes, since those are the cells that were clicked.
- *What it did:*
  - Computer support went from $180,000.00 to $320,000.00, and Books stayed at $310,000.00. That was saved with no message.
  - Typing gave `0499` to Mill, in place of `5100-01`, and Power kept `0410`. Pasting gave it to Power, Repairs and Mill, and said "Changed 3 cells".
  - With 12 support departments and 24 teams, a click on the first code, near the foot of the window, put the cursor 14 rows down.

**2. Tab and Shift+Tab leave the grid unless an entry is open, so going back to correct a figure removes the department.**
- *Input:* in the print works, click Computer support's usage by Books. Type `100`, Tab, Shift+Tab, `200`, Enter.
- *Right answer:* Books used 200 hours. README.md says that "the grid has a spreadsheet's keys", and in a spreadsheet Tab and Shift+Tab move along the row. The first Tab here does so too.
- *What it did:* Shift+Tab went to Remove row, `200` went nowhere, and Enter removed Computer support, with a toast that said so. Undo brings it back, but not after a reload.
- *Likewise:* click Personnel office's usage by Computer support, and type `11`, Tab, Tab, `33`, Enter, to skip its own cell. The 33 is dropped without a word, and Building staff keeps its 30 desks.

**3. A column of codes that's pasted into an open cell becomes one code.**
- *Input:* in the print works, scroll to the end of the page, and double-click Computer support's Account. Paste the three lines `0410`, `0420` and `0430`, and press Enter.
- *Right answer:* the three support departments get a code each. README.md says to "paste ledger codes down its Account column", and a column that's pasted into an open usage cell does go down the rows.
- *What it did:* Computer support's code is `0410 0420 0430`, and the other two have none.

**4. Moving up a long grid puts the cursor behind the headings, so you type where you can't see.**
- *Input:* take the ticket's case 7, and call the last team "Retail and wholesale sales". Go to its cost, press ↑ 20 times, and type `5`.
- *Right answer:* the cell and its department's name are in view, as they are when every name is short.
- *What it did:* the headings cover 30 of the row's 36 pixels, with its name and the entry. The first name in view is the next department's. A name of two lines, such as "Personnel office", hides a third of the row. The schedule does the same when support departments have long names.

### For the owner to decide

1. **Should a code follow its department when a paste puts the rows in another order?** README.md says both that a code "stays with its department through every edit" and that it "belongs to its row". Paste the July table over itself with Shop before Mill, in its rows and its columns. The charges are right, but the journal debits Shop's $5,500.00 to Mill's `5100-01`, and Mill's $7,500.00 to Shop's `5200-01`. Nothing warns of it. That could happen in any month whose table comes sorted differently.
2. **Should a paste of names and codes be refused if the names aren't the rows'?** In July's schedule, paste two rows at Mill's name: `Shop` with `5200-02`, and then `Mill` with `5100-02`. The names are skipped, and each team gets the other's code. The page says only "Changed 2 cells. 2 cells can't be edited."
