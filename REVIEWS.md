# Reviews

## 2027-01-09, of a782d0a

I read the code and its claims, and drove the built page in Chromium with real clicks, keys and the
clipboard. I wrote the clipboard's text by hand, since there was no spreadsheet to copy from.

These were sound:

- 2,706 students in 480 random teams, with gaps, zeros, set-aside forms, self-ratings and Whole
  marks (on whole team marks). Every downloaded contribution and mark matched exact fractions.
- The ticket's cases 1, 2, 6 and 7, as far as their marks, flag, preview and layout go.
- Two tabs, a reload in mid-entry, full storage, a backup opened twice or cut short, undoing a
  backup, bad entries, and printing in dark mode.
- 100 teams of 16. Each step took under 2 s, apart from a preview with every name unknown, at 7 s.

### Bugs, worst first

The settings are the defaults, and → is a tab.

**1. A quotation mark in one comment can cut another student's form short.** Import a team Foxes of
Ana, Eve, Flo and Gus, with a mark of 60. Then paste this into Import class. A spreadsheet puts
quotes round a cell that has two lines, and may leave other cells as they are.

    Rater→Teammate 1→Rating 1→Teammate 2→Rating 2→Comment→Teammate 3→Rating 3
    Ana→Eve→4→Flo→4→"Good
    work"→Gus→1
    Eve→Ana→4→Flo→4→A "star"→Gus→4

- Right: both forms go in whole, and the marks are 58.6, 68.1, 63.3 and 50.0. README.md says that
  other columns are ignored, and that a quoted comment may have several lines. The page gives those
  marks if Eve's comment is `A star`, or if commas separate the cells.
- Seen: Ana's form goes in without her rating of Gus, and **all four get 60.0.** The preview counts
  two new forms, and skips a line 3 whose rater is `work"`. It doesn't say that Ana's is affected.
- A sound class list is refused in the same way. With `"Joined⏎late"` in a Notes column and a
  student `Robert "Bob" Li`, it's told that the team `late"` needs a mark.

**2. "Raters are in columns" is ignored for a grid that's pasted into a cell.** Add a team
`Ana,Bo,Cy,Dee`, with a mark of 60. Paste this into Ana's rating of Ana:

    →5→4→3
    5→→2→2
    4→5→→1
    3→5→4→

The dialog asks whether 5, 4, 3 are labels. Tick "Raters are in columns", and press "They're
ratings".

- Right: the grid is turned round, and the marks are 67.0, 58.5, 55.0 and 59.5. The same text and
  the same two clicks give those under Paste ratings.
- Seen: the dialog closes with no preview or warning, and saves the grid the wrong way round. The
  marks are **66.2, 70.0, 56.7 and 47.2.** A team mark that was typed in the dialog is dropped too.

**3. Pasting onto the page enters the text twice, so the grid is refused.** Press Remove the
examples, and the page says to "paste it anywhere on this page". Copy this, and press Ctrl+V:

    →Ana→Bo→Cy
    Ana→→3→1
    Bo→50→→50
    Cy→9→3→

- Right: Add a team opens with that grid, as it reads it when it's pasted into the dialog's field.
- Seen: the field has two copies, and the dialog says "Some ratings have no name beside them", or
  "Row 2 is shorter than the others" if there's no final newline. All 21 tries failed, with grids
  and lists of names, on the first screen too. The test that uses `tab.paste` doesn't see this.

### For the owner to decide

Most of these follow from choices that README.md states. Each could hurt someone, and each was seen.

- **With a decimal team mark, Whole marks isn't the ticket's rounding.** Give Solar Kiln 68.9: Ben's
  68.5 becomes 68, where the ticket says 69, and the team's screen has no notice of it. With a team
  mark of 71.9, a 71.8 becomes 71, and a student at 100% keeps 71.9. README.md's open question asks
  only about that last case.
- **Three friends get an all clear.** In a team of six with a mark of 60, three give each other 5
  and the rest 2, and the rest give everyone 4. The friends get 66.8 and the others 53.2, under "No
  pair or single rater is driving these marks."
- **A pair's flag can hide a grudge.** With a mark of 60, Ana gives Bo 10, Cy 4 and Dee 2, Bo gives
  Ana 7, and all other ratings are 5. Ana's form costs Dee 6 marks, and no flag mentions Dee.
- **Holding back a form pays once another is missing.** With a mark of 60 and the rows `Ana,,3,5,2`,
  `Bo,5,,2,5` and `Cy,4,2,,5`, and none from Dee, Ana gets 65.6 with her form and 69.3 without it.
- **A column headed Sum becomes a student.** Three students who all gave 4 get 55 for a team mark of
  60, and Sum gets 70. Only the preview's extra row shows it.
- **Pasting again can remove a student with no warning,** if they have no form and no ID, and the
  new grid lacks them. They then get no mark at all.
- **A student who changes team gets two marks,** if the class list has no IDs. The preview calls
  them new, and the download lists them in both teams.
- **Some cells are dropped from an import with no warning.** One is a pair of columns headed
  "Teammate 3 (if any)" and "Rating 3 (if any)". Another is the 5 in a last cell of `64,5`, which
  leaves a team mark of 64. And if two rows in a row have a ditto mark (`"`) as their comment, the
  second row is lost, even from a class list.
- **Two students of one name get slips that can't be told apart,** if they have no IDs.
- **The download puts a ' before a name such as 01 or 000123,** which README.md says only of
  formulas in IDs. Without IDs, importing that download as a class list offers a second team, `'01`.
- **Ctrl+Z in a cell can undo the wrong thing.** Type a rating, press Enter, paste a row elsewhere
  and press Ctrl+Z. The row stays, and the typed rating goes back to what it was.

## 2027-01-09, second review, of f59ab97

I looked where the review above didn't, in the built page in Chromium. The code hasn't changed, so
its three bugs stand. I too wrote the clipboard's text by hand.

These were sound:

- 600 random teams under random limits and thresholds, with decimal team marks and Whole marks. The
  team's screen matched a separate model of README.md's rules, in exact fractions, for every mark,
  11,445 marks with one rater removed, 160 pair flags and 489 rater flags.
- Doubling a form, and equal ratings with gaps, each in 200 teams with ratings from 0 to 1,000,000.
- 150 tables of forms with shuffled columns and awkward comments, properly quoted, with all three
  separators. Files that aren't UTF-8 are refused, and odd names come back from a backup.
- Sorting and searching the class, picking who was meant, printing 300 slips, 16 students on a phone,
  a frozen tab, the Back button, blocked storage, a saved class cut short, double clicks, and 1,500
  random clicks and entries.

### Bugs, worst first

The settings are the defaults, and ⏎ is a newline.

**1. A pasted column that has just one rating gives it to the wrong rater.** Add a team `Ana,Bo,Cy`,
with a mark of 60. Ana has no form, Bo gave Ana 5 and Cy 2, and Cy gave Ana 4 and Bo 3. Copy each
student's column of three cells, paste it into the top cell of their column, and press Tab:

    Ana's column   ⏎5⏎4⏎
    Bo's column    ⏎⏎3⏎
    Cy's column    ⏎2⏎⏎

- Right: each rating lands in its own row, and the marks are 68.6, 60.9 and 50.6. Ana's column does
  go in that way. The page gives those marks if the three columns are pasted together, or if the
  blank cells have dashes.
- Seen: the 3 and the 2 both land in Ana's row, with no message. Ana now has a form that she never
  handed in, and Bo's and Cy's have "Too few ratings". The marks are **60.0, 66.0 and 54.0,** and a
  flag says "Ana is raising Bo's mark". It's the same with CR LF.

**2. A list of names is refused, with the wrong advice, if a name has a comma.** Add a team says to
"list just the names to start with an empty grid". Paste this column into it:

    Lee, Dee
    Li, Ana
    Ng, Bo
    Wu, Cy

- Right: a team of those four, as such names give when they're in a row with tabs, or in quotes.
  Failing that, it should say that the commas are the trouble.
- Seen: **"A team needs at least two students."** No choice of the three boxes gets it in. With
  `Ana⏎Bo⏎Lee, Dee⏎Cy`, it says that the grid has "4 rows of ratings and 1 column". Nothing is lost.

### For the owner to decide

Each of these was seen, and could hurt someone.

- **When the strongest student has no form, a rating of 1 out of 10 can earn marks.** With a mark of
  60 and no form from Ana, Bo gives Ana 10 and Cy 0, and Cy gives Ana 10 and Bo 1. Bo gets 62.7, and
  is told that the ratings put him "above the team's average". Had Cy given him 0, he'd get 45. That
  follows the method for filling gaps, but it's far more than README.md's warning suggests.
- **Students who rated everyone the same can be flagged for "lowering" a mark.** With a mark of 60
  and no form from Ana, Bo gives Ana 1, and every other rating is 5. Besides Bo's flag, the page says
  that Cy is lowering Dee's mark and Dee is lowering Cy's, and offers to set their forms aside.
- **A team's only form can get an all clear.** With a mark of 60, only Ana has a form: 9, 8 and 7.
  Her teammates get 63.1, 60.1 and 56.8, under "No pair or single rater is driving these marks."
- **The sample class list becomes a real team.** Press its Try it and Import, and then import a real
  list. Wrens stays, and Mia, Noor and Theo are in the download with no notice. A real student with
  the ID 041 gets the list refused.
- **Importing the export again can undo a student's correction.** Eve's rows are `Eve,Ana,1,Flo,5`
  and then `Eve,Anna,5,Flo,5`. Pick Ana for "Anna", and import. Picks aren't kept, so the next import
  puts the 1 back, unless she picks again. The preview does say that Eve's ratings would change.
- **A doubled space makes a second student, who looks the same.** Without IDs, a later class list
  that has two spaces in Ana Li previews "New: Ana Li", and the download has a mark for each.
- **One copied cell joins the rating that's there,** where a row or a column replaces it. Click
  Amara's 8 for Ben in Solar Kiln, and paste `5⏎`. It's saved as 85, and Ben goes from 67.6 to 78.0.
- **One Undo can take back two changes to a limit.** Type 5 for the most that anyone can gain,
  download the marks, and then type 20. Undo gives 10, and Redo 20, so the 5 doesn't come back.
