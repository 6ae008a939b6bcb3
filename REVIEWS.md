# Reviews

## 2027-01-08, at 439d406

I tried the built page in Chromium, with real key events, the clipboard, files and printing to PDF. I found four bugs, none of them in the arithmetic.

- **The arithmetic.** I opened 1,246 random sheets of 3 to 36 departments, with ties, idle rows, thin circles and the largest usage figures. Their marks, results, schedules, journals and rates all agreed with a separate model in exact fractions. None needed a tolerance over a cent, so I tried one that does by hand. Add support and Double row moved none of its cents.
- **What went well besides:** fast typing, pastes that are ragged or don't fit, leaving an entry by mouse, awkward names and codes through a file and back, malformed files, Undo, two tabs, and killing the browser. The slowest edit, with 35 support departments and the largest figures, took 3.6 s.

The July file below is this one:

    Department,Account,Kind,Own cost,Unit,Snow clearing,Power,Repairs,Mill,Shop
    Snow clearing,,Support,,hours,8
    Power,0410,Support,9000,kWh,,5,10,60,30
    Repairs,0420,Support,4000,hours,,20,,30,50
    Mill,5100-01,Revenue,20000
    Shop,5200-01,Revenue,10000

### Bugs, worst first

**1. Usage that's pasted in a team's row is dropped without a word, if that row was a support department's.**
- *Input:* choose New, Blank sheet, and paste this at the first name, with a tab for each `|`. Books's 30 hours of IT are the wrong way round, in its row.

      IT|Support|1000|hours|||1|3
      Books|Revenue|5000||30|||
      Maps|Revenue|2000|||||
      Atlas|Revenue|1000|||||

- *Right answer:* the paste is refused. README.md says that usage pasted in a team's row "is refused, along with the rest of the paste". It is if Books is the third row, and the same table in a file gets a warning.
- *What it did:* it said "Changed 13 cells". The 30 shows nowhere in the grid, though Sheet as CSV has it. Books bears $5,000.00, with nothing for IT, and Maps and Atlas pay for all of IT.

**2. On a printout with eleven teams or more, the panels are printed over one another.**
- *Input:* every department costs $100,000, and each support department gives 1,000 hours to each of the others. Print on landscape Letter, and look at the real pages.
- *Right answer:* nothing hides anything else, as with five support departments and eight teams. No owner would hand these pages to an auditor.
- *What it did:*
  - With 3 support departments and 12 teams, the breakdown hides "Adds up to the original costs". The picture's heading is alone on page 4, "The circles, solved" is on page 5, and the picture is on page 6. The schedule hides its last two teams. A4, and 11 teams, go the same way.
  - With 3 and 22, the results hide the breakdown's heading. So on page 5 the first team's breakdown, with no title, follows straight on from the last team's line and the Total.
  - With 12 and 24, as in the ticket's case 7, page 11 is blank. "The circles, solved" hides 9 of the picture's support departments and 13 of its teams.
  - I saw no figure lost from the printed sheet or schedule themselves.

**3. An arrow key doesn't end an entry, so two figures run together.**
- *Input:* in the print works, click Computer support's cost, and type `100`, ↓, `200`, Enter.
- *Right answer:* Computer support costs $100.00 and Personnel office $200.00. README.md says that "the grid has a spreadsheet's keys", and in a spreadsheet an arrow keeps an entry that was begun by typing, and moves on.
- *What it did:* it saved $100,200.00 for Computer support, and left Personnel office as it was. Along a row of usage, `7`, →, `8`, Enter saves 78.

**4. A code keeps its no-break spaces, and one of those alone counts as a code.** Cells that a spreadsheet got from a web report often have them.
- *Input:* open the July file. Paste two lines at Power's Account: `0410` followed by U+00A0, and then U+00A0 alone.
- *Right answer:* Power's code is `0410`, and the page says "The journal has no account code for Repairs", as it does with plain spaces. README.md says that a code "loses the spaces round it". The page already takes U+00A0 for a blank name.
- *What it did:* the journal has `0410` and U+00A0 for Power's account, and U+00A0 for Repairs'. Repairs' cell looks empty, and there's no warning.

### For the owner to decide

1. **Should an idle department that uses a service block the month?** This is README.md's open question. Give Snow clearing 5 kWh of Power in the July file: it's marked stuck, and there's no result or journal. A seasonal department that keeps its floor space would meet this every idle month.
2. **Should a file be warned about when a team's Unit has a figure?** The grid hides that cell. `Mill,5100-01,Revenue,,20000`, with its cost one cell too far along, opens with no warning, and Mill bears $7,500.00 and not $27,500.00. An unquoted `1,20,000` is read as $1.
3. **Is it still acceptable that some damaged files open with no warning?** README.md names the first case. If Repairs' row ends `,20,,1,200`, meaning 1,200 hours to Mill, Mill gets 1 and Shop 200. And the July file, cut four bytes short, gives Shop a cost of $10.
4. **Should the journal have codes exactly as they're typed?** The codes `-A1` and `-` are written as `'-A1` and `'-`. That's safe in a spreadsheet, but a ledger that imports the file gets another code.
5. **Should long names wrap in the grid and the schedule?** "Manufacturing engineering, north site" and "…, south site" are cut short before they differ, in the rows where costs and codes are typed.
