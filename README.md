# Peer Rating Grid

This page is for a lecturer who has given a group project one mark, and has had the team's members
rate one another. It turns the team's mark into a mark for each student, within limits that she
sets, and writes each student a short, anonymous explanation. It also shows when one rater or a
friendly pair is driving the result. It has no server, so the class is saved only in her browser.

## Mark your first team

The page is written in Stet, whose pages are experimental, and it has been tried only in Chromium.
You need Stet, and Node 22.15 or later.

1. Run `stet run --watch` in this folder, and open http://127.0.0.1:8080. The page starts with four
   example teams.
2. Press **Add a team**, and paste this grid into **Ratings**. Each row is one student's form, so
   Ana gave Bo 3 and Cy 1. Cells that you copy from a spreadsheet work too.

   ```
   Rater,Ana,Bo,Cy
   Ana,,3,1
   Bo,5,,5
   Cy,9,3,
   ```

3. Type 60 into **Mark out of 100**, and press **Add team**. The page shows these results.

   | | Ana | Bo | Cy |
   |-|-|-|-|
   | Contribution | 125.0% | 100.0% | 75.0% |
   | Mark | 67.5 | 60.0 | 52.5 |

Half of the mark follows the ratings, so Ana gets 60 + 60 × 50% × 25%. Under **Your limits** you can
change that part, and the most that anyone can gain or lose. Read the team's flags, and set a form
aside if you decide that it's unfair. Then go to **Whole class**, remove the examples, and download
the marks or print the feedback slips. If you have many teams, use **Import class** for the class
list, and then for its forms as they come in.

## What's proved, in short

Stet proves these for every grid and setting:

- Each mark follows [the method](#how-a-mark-is-made), and stays within your limits.
- Doubling a student's ratings changes nobody's mark, and equal ratings give exactly the team mark.
- The flags follow [their rules](#flags), and a flag alone never changes a mark.
- The feedback never names a rater.
- Editing a team, or importing a class list, never moves a rating to another student.

Two things are only tested, and **every proof stops at them**:

- **Reading text is only tested.** That's cutting a paste or a file into cells, finding its headings
  and names, reading a number, and deciding that two spellings are one name. If text is misread, the
  proofs hold for the misreading, so check the preview.
- **The screens and dialogs are only tested.** That's what they show, that each control asks for the
  change that you meant, and saving, undo, downloading and printing.

A mark that follows the method can still be unfair, so read the [known limits](#known-limits) before
you hand marks out. The full rules come next, and each subject ends with just what's proved of it.

## Teams and IDs

- A team has 2 to 16 students. A mark is out of 100, to one decimal. A rating is from 0 to
  1,000,000, to two decimals. Anything else is refused, and not rounded. That includes 1,000 and
  1.000, which could be one or a thousand.
- In a grid or a table of forms, a dash, x or n/a is a blank rating.
- An ID is text, and is unique in the class, ignoring letter case. IDs are edited with the team, and
  stay with their students. Giving an ID to an example's student makes that team the lecturer's own.

**Proved:**

- Changing a rating, or pasting a block of them, changes only those cells. Setting a form aside
  changes no rating and no other form. A change to one team leaves the others alone.
- When students are renamed, added or removed, each rating and set-aside form stays with its
  students.
- A paste or a backup that's accepted keeps to the size of a team, and has no blank or repeated name
  in one. A backup that's accepted has no repeated ID.

**Only tested:** that a sound paste or backup is accepted.

## Pasting a grid

A grid has a row for each rater, unless "Raters are in columns" is ticked. Any scale will do, and a
missing form can be left out.

- **Names.** The page guesses which edges have names, and shows how it read them. If numbers match
  along both edges, it asks whether they're labels or ratings. It also asks if one edge has three or
  more different numbers that count up, or are all above every rating. It only takes them for labels
  unasked if they match, and are over 100 and over ten times every rating. Other numbers along an
  edge, such as 7, 3, 9, look just like ratings, so the lecturer has to tick the box that says
  they're names.
- **Totals.** A row or column that's headed Total, Totals or Average, in any letter case, is left
  out whatever it holds, and the dialog says so. Any other heading is a student's name. The corner
  between two edges of names heads nothing. Saved teams and the edit dialog can have a student of
  any name.
- **A short row** is refused, since its ratings could land on the wrong students. That goes for one
  that may only lack its total. The last row may lack its last cell if that's a self-rating, and the
  top row may lack its corner if its first student is down the side too.
- **Quotation marks.** Where commas or semicolons separate the cells, a mark that opens a cell has
  to close it, or the paste is refused. Elsewhere, as with tabs, an unclosed one is part of the name.
  In a row, column or grid with tabs, two ditto marks (") aren't read as one quoted cell, and in
  place of ratings they're refused.

**Proved:** each pasted cell becomes the rating that its row's student gave its column's, and a
student with no row has no ratings. **Only tested:** leaving out totals, turning the grid round, and
asking when numbers could be labels.

### Pasting again

Paste ratings replaces all of a team's ratings. Each student keeps their ID, and their form stays
set aside or in use, going by their name. So a name that's spelled differently is another student's.
The dialog first gives three warnings, and the lecturer can still go ahead. It names:

- each student whose form would be lost, even one that's set aside;
- each whose form is set aside but whose name is missing, since that form could count again;
- each whose ID would be lost.

**Proved:** what's replaced and what's kept, and that each warning is for just those students.

### Pasting into a cell

- Each pasted line keeps its row, however many are blank, and a blank clears its cell. A final line
  break only ends the last line. Each paste is one Undo.
- A single rating replaces what's in the cell. A single cell that isn't a rating replaces the cell's
  text, and is refused as if it had been typed.
- A block is checked for labels as a grid is, unless it's a single row or column. If the page asks,
  "They're ratings" puts it straight in. But if anything in that dialog has been changed, such as
  "Raters are in columns" or the team's name or mark, it goes on as under Paste ratings: it shows
  the preview, and waits for Replace ratings.

**Only tested:** all of this. Every row and column of up to three ratings, blanks and ditto marks is
tried, and so are generated blocks.

## Importing a class

Import class takes a pasted table or a UTF-8 CSV file, whose top row says whether it's a class list
or a table of forms. One that fits both is read as forms. The usual limits apply, and example teams
are never matched. After an import the page shows Whole class, and one Undo takes it all back.

- **Cells** can be separated by tabs, commas or semicolons. Empty rows are ignored, and a short row
  ends in blanks.
- **Headings** may be in any order and letter case. A table is refused if one of its own kind's
  headings is repeated.
- **A preview** first lists every problem and what would change. A problem's line is the line of
  text where its row starts, counting blank lines and those inside a quoted comment.
- **Other columns are ignored,** and so are cells under no heading or beyond the last. The preview
  names each such column that has anything in it, once for each heading, and gives the lines of such
  cells. Half a pair, which is a Teammate or Rating column without its partner, is ignored too, and
  is named even if it's empty. None of these stops the import.
- **On a narrow screen,** the samples beside the offer to import are folded away until she asks for
  them. The dialog's own always show.

**Proved:** given which columns are used, every other cell that has something in it is listed as
ignored, by its heading or else its line. **Only tested:** deciding which are used, naming half a
pair that's empty, that nothing else is listed, and all that a preview says. So is the rule that an
imported class has the marks and flags that pasting its grids would give, for which generated teams
are brought in both ways.

### Quotation marks in a table

With commas or semicolons, they're treated as in a pasted grid. With tabs, each cell is judged on
its own. It's quoted if it begins and ends with a quotation mark, and any between them are doubled.
It may then have several lines. All other quotation marks are ordinary text.

A table with tabs is refused in two cases, with the line of the mark to remove:

- A quoted cell contains a tab, since nobody could tell a comment from swallowed ratings.
- The first column is ignored, and isn't half a pair, and a row has both a quoted cell of several
  lines and two or more cells filled beyond the last heading. A comment that ends one line may then
  have run into one that starts the next, with no tab between them.

Otherwise no comment changes what a table with tabs brings in, but for **one gap.** If a line's last
comment leaves a quotation mark open, and the next line starts with a comment, the text can be
exactly that of another sound table, and is read as that. It takes a line that's short, or a comment
that has both a tab and a line break.

**Only tested:** all of this. Generated comments are tried in every pair of places, and the cutting
into cells is compared with a plain version.

### A class list

It has Team, Student and, optionally, ID and Team mark.

- A row means the student with its ID, who takes the row's name; or else that team's student of that
  name, who takes the ID; or else a new student, who's added last.
- Rows are matched with the class as it was before. So two students can swap names, but renaming Bo
  and adding a new Bo takes two imports.
- A team that's matched, or a student who's matched by name, keeps their spelling, and so does an ID.
- A new team needs a mark. A team's marks must agree, and replace its old one. A blank ID or mark
  keeps what's there.
- Nobody is removed or moved. It's a problem if an ID is in another team, a student is listed twice,
  a row would replace someone's ID, or two teams have the name that a row gives.
- Any problem refuses the whole list. An accepted list removes the examples.

**Proved:** outside the examples, a list never loses a rating or a set-aside decision, or moves one
to another student. Each team and student stays in their place. A student keeps their ID or, if they
had none, their name, and a newcomer has no ratings. No example is left.

**Only tested:** which student a row means, that each team mark, name and ID reaches the right team
or student, which lists are refused, and that an accepted one leaves no repeated name or ID. The
import is compared with a plain version, on generated tables.

### A table of forms

It has a row for each submission, under Rater, Teammate 1, Rating 1, Teammate 2, Rating 2 and so on.

- People are given by ID or, failing that, by name. The rater is sought in the whole class, and
  teammates in the rater's team, which includes the rater. As a name, a dash, x or n/a is an unknown
  person.
- A row is skipped whole if it has an unknown or ambiguous person, a teammate listed twice, a rating
  of nobody, a bad rating, or no ratings. Any other row is *sound*.
- The page never guesses at a name, but the lecturer can pick who was meant, for that row alone. A
  pick lasts while its row and its student stay the same, and isn't saved.
- A student's last sound row replaces their whole form. Other students keep theirs, and a form
  that's set aside stays so.
- The preview gives the rater's name and team with each line that it lists, if they're known or
  picked. "Submitted more than once" counts skipped rows too, and says which line is used.

**Proved:**

- Each rater of a row that goes in gets their last such row as their form. Nothing else changes, and
  no example does.
- Importing the rows in batches, in order, or importing them twice, ends the same as importing them
  once, given the same picks.
- In a row that goes in, each rating goes to the teammate who's named beside it, and the form has no
  others. The rater and each rated teammate is either the only match, or the lecturer's pick.
- A row with a bad rating, or a rating of nobody, never goes in.

**Only tested:** the other reasons to skip a row, and that a sound one goes in. The import is
compared with a plain version, on generated tables.

## How a mark is made

Self-ratings don't count unless the lecturer switches them on, and without them a team of two always
gets the team mark. There's no penalty for a missing form.

Each rating is divided by its rater's own average, which makes it a *share*. A zero counts, and a
form that's all zeros treats everyone equally. Then the blanks are filled, once:

1. Work out each student's average share from the forms that count. A form doesn't count if it's
   missing, is set aside, or has just one rating, which compares nobody. It's then all blanks.
2. On every student's form, a teammate who's left blank gets that average share. Those who were
   rated divide the sum of their average shares, in proportion to the shares that the form gave
   them.
3. A student's own cell takes part only if self-ratings count. Someone whom no counted form rates
   stays blank, is "Unrated", and keeps the team mark, where zeros would cost them marks.
4. Divide each filled form by its own average. One with fewer than two entries is left out.

Say that Bo gives Ana 9 and Cy 2, Cy gives Ana 9 and Bo 10, and Ana has no form. The average shares
are 129.19%, 105.26% and 36.36%, so Ana's filled form gives Bo 148.65% and Cy 51.35%.

What's filled in isn't a rating. It isn't saved or shown as one, and plays no part in pair flags, in
"No form", or in the warning that a mark rests on one rating. The marks with one rater removed are
filled in the same way, and the rater flags follow from those.

A student's *contribution* is the average of their shares on the filled forms, scaled so that the
team averages 100%, and **rounded to a tenth** of a point. The formula uses that rounded figure, so
a mark can be checked from what the page shows:

    mark = team mark + team mark × weight × (contribution − 100%)

The mark is rounded to a tenth too, with a half going away from the team mark, and is held within
the lecturer's limits and 0 to 100.

A contribution that's exactly halfway rounds up, and so can one that's just under: 79.94998% is
shown, and used, as 80.0%. That's because each division drops what's below a millionth of a point,
and 0.00005 of a point is added back so that a true half isn't lost. Filling magnifies what was
dropped if all of a student's teammates get next to nothing, as with ratings of 1 beside 1,000,000,
and their contributions can then differ from those that exact fractions give.

**Proved,** with Whole marks on or off:

- Each contribution follows this method, as method.stet states it, which shares no code with the
  marking. Before Whole marks rounds it, each mark is the formula's, to the nearest tenth, unless a
  limit holds it. No mark goes past a limit, or outside 0 to 100.
- **Doubling all of one student's ratings changes nobody's mark.** Nor does multiplying them by any
  other positive whole number.
- **A team whose ratings are all equal gets exactly the team mark,** whichever forms or ratings are
  missing. That holds even if each rater has a level of their own.
- **Holding back ratings doesn't pay, if the others' forms are all in.** When self-ratings are off
  and every teammate's form is complete and in use, nothing about a student's own form changes their
  contribution: not its ratings, its blanks, its absence or its being set aside. Rounding may move
  it by a tenth of a point at most, which can still tip a whole mark.
- If every form is complete and in use, filling changes no contribution, even by rounding.
- Within a team, a greater contribution never earns a lower mark, and 100% or more never loses
  marks.
- A student whom every form rates at least as high as a teammate never gets the lower mark, if
  exactly the same forms rate them both. Without self-ratings, that leaves out any two where one
  rated the other.
- The ratings never lift a whole team, or lower it. Of those who were rated, someone gets at least
  the team mark, and someone at most that. The limits can still move the team's average.

**Only tested:** which way a mark goes when it's exactly between two tenths, and that dropping the
millionths doesn't change a contribution, except just under a half. Contributions are compared with
a plain version on generated grids of ratings from 0 to 9, and with figures worked out separately.
That also tests that leveling a form before it's divided, as method.stet and the code do, comes to
the same as the steps above.

### Whole marks

This switch is for the whole class, and starts off, as it does in older classes and backups. It's
saved, backed up and undone like the other settings.

While it's on, the mark above, with its one decimal, is **rounded to the nearest whole number, and a
half goes up.** So 74.46 is first 74.5, and then 75. It's written as 75 on every screen, in the
download and in the feedback. The change from the team mark, the marks with one rater removed and
the flags all go by the rounded marks, so a flag can come or go with the switch. Ratings,
contributions and team marks stay as they are.

If the team mark is whole, that's all. If it has a decimal:

- **A mark is rounded the other way** if it would pass a limit, or land on the wrong side of the
  team mark. With a team mark of 60.5 and a gain of at most 10, 70.5 becomes 70. With a team mark of
  71.3, a student above 100% whose mark is 71.4 gets 72, since 71 would cost them marks.
- **A student keeps the team mark, with its decimal,** if nothing may move their mark: they're at
  exactly 100% or unrated, the weight is 0, or the limit on their side is 0. So equal ratings at
  71.5 keep 71.5. The team's screen and Whole class then say that some marks aren't whole.
- A limit of 10 may then leave a gain of 9.5. The feedback calls that the most that anyone "in your
  team" can gain, and likewise for a loss.

**Proved:** each mark is rounded in just this way, and moves by less than 1, and no contribution
changes. **Only tested:** that switching on and off loses nothing, and the notice of marks that
aren't whole.

## Flags

- A **pair** is flagged if each puts the other above their own average, and well above where every
  other rater does, comparing only the people whom both forms rate. There has to be at least one
  such rater. So without self-ratings a team of three can't be checked for pairs, and the page says
  so in place of an all clear.
- A **rater** is flagged if removing their form moves someone's mark by the threshold. Where several
  raters do, it's whoever moves that person's contribution furthest. A rater is flagged once, for
  the person whom they move most, and if that's their partner in a pair, the pair's flag stands for
  it.
- A screen reader hears a team in the list with its number of flags, as in "Lanterns, 1 flag".

**Proved:**

- A pair, or a rater, is flagged if they meet the rule above, and only then. So a team always has a
  flag if removing any one form would move any mark by the threshold, though the flag may not
  mention that mark.
- The "nearest other rater" that a pair's flag quotes is the one whose rating comes closest.
- Each form that counts has its marks "with one rater removed", and they're the marks that setting
  it aside would give.
- A student who rates everyone the same is never flagged as half of a pair, and no pair is flagged
  if all the raters give each member the same rating.
- **A flag alone never changes a mark.** The marks beside the flags are those that come from the
  ratings, the forms that were set aside, the team mark and the limits, at any flag threshold.
- **Only the lecturer sets a form aside.** A new team has none set aside, and only the "Use form"
  switch and a flag's button can set one aside. Her earlier decisions can come back by pasting
  again, undo, a backup or another tab.

**Only tested:** that of the marks that a rater drives, the flag names the one moved most.

## Feedback, slips and the download

A student's explanation can be copied from their team's screen, and Whole class prints them as slips
or downloads them with the marks, as a CSV.

- In a small team, a student may guess from their mark what others said. The lecturer is warned when
  a mark rests on just one teammate's rating.
- A slip has the student's name and not the team's, since a team may be named after a rater.
- Once anyone has an ID, the class table and the download have an ID column, and each slip shows its
  own student's.
- The download writes an ID as it is, so that it can be matched. A spreadsheet that opens the file
  directly may show 007 as 7, so bring that column in as text. Only an ID that could run as a
  formula gets a ' before it.

**Proved:**

- **Feedback never names a rater.** It's the same, word for word, whatever the team and its members
  are called.
- A student's feedback states their own mark, their team's, where they stood and what that changed,
  and nothing else. So it never mentions a flag, or a form that was set aside.
- The slips are printed from a list that has each student once, with their own name, ID, mark and
  feedback. Each student's row in the download comes from that list. Its mark has one decimal,
  unless Whole marks is on and the mark is whole.

**Only tested:** that everyone is in the download once, whether it has an ID column, how its cells
are quoted, and that the screens show the same mark as the feedback, the slips and the download.

## Saving, undo and crashes

- The class is saved in the browser's local storage, so a browser that's killed can lose a minute's
  work. What's in a dialog that hasn't been submitted isn't kept. If the saved class can't be read,
  the page says so and offers it as a download.
- Whole class can save a backup, and open one. A backup may repeat a team's name.
- The last 200 changes can be undone, until a reload or a change in another tab.
- A tab never saves over a class that it hasn't shown, and an open dialog never undoes another tab's
  change. The lecturer is told instead. Two saves within a few milliseconds can still collide.

**Proved:** the rules' code can't crash, on any pasted text, imported table, backup or grid, unless
memory runs out. Reading a paste or a backup, importing, reviewing a team and writing the CSV always
come to an end.

**Only tested:** saving, undo and what two tabs do. So is all that's drawn, which is also tried on
generated teams and by random clicks. The views and the store aren't proved not to crash. The
positions that they look up, and the positions and settings that they pass to the rules, are checked
each time. The examples are checked when the page is built.

## Known limits

The figures are for the usual settings and, unless another is given, a team mark of 60.

**A mark can be wrong or unfair**

- **A column headed Sum or Mean becomes a student,** who takes marks from the rest. Leave it out, or
  head it Total.
- **A missing form can move teammates' marks a long way.** If Ana has none, Bo gives her 10 and Cy
  0, and Cy gives her 10 and Bo 1, then Bo gets 62.7, where a 0 would give him 45. Collect the form.
- **It can also put two close students out of order.** In the example under "How a mark is made",
  with a team mark of 50, Ana gets 57.3 and Bo 56.8, though Cy rated Bo higher. With her form, giving
  Bo 10 and Cy 2, he'd get 59.
- **Holding back a form can pay once a teammate's is missing or has gaps,** by nearly 4 marks in one
  team of four. Collect every form.
- **Importing the same forms again can undo a correction** that needed a pick, since the student's
  earlier row then wins. Pick again, or mend the name in the file.
- **Pasting again drops a student with no warning** if they have no form and no ID, and the new grid
  lacks them. They then get no mark, so check the preview's names.
- **Without IDs, a class list can give a student two marks,** if they've changed team or their name
  has a doubled space. Use IDs, or remove the extra student under Edit team.
- **With commas or semicolons, two ditto marks (") in a table's comments can lose rows unannounced,**
  since all that's between them reads as one comment. Remove them before you import.
- **With Whole marks and a decimal team mark, a mark can go the other way unannounced,** as 68.5 goes
  to 68 under 68.9. Give a whole team mark.

**A flag or an all clear can mislead**

- **Three friends who favor each other can get an all clear,** since only pairs and single raters
  are checked. Look at the diagram's arrows.
- **So can a team with only one form,** if it moves no mark by the threshold. Look for "No form".
- **A pair's flag can hide a grudge** that one of them has against a third student. Look at the marks
  with one rater removed.
- **A student who rated everyone the same can be flagged for "lowering" a mark,** because their form
  dilutes an uneven one. Read a form before you set it aside.

**Other surprises**

- **Ctrl+Z inside a cell doesn't take back a paste,** and may take back a rating that was typed
  earlier. The Undo button does take it back.
- **One Undo takes back every change in a row to the same limit,** even with a download between
  them. Type the value that you want.
- **The sample class list becomes a real team,** Wrens, which stays in the download and holds the
  IDs 041 to 043. Undo its import, or delete the team.
- **Two students of one name get slips that can't be told apart,** unless they have IDs.
- **A list of names is refused, with the wrong advice, if a name has a comma.** Put each name in
  quotation marks, as in `"Lee, Dee"`.
- **The download puts a ' before a name such as 01,** and importing it as a class list then offers a
  second team, `'01`. Remove the ' first.

## The code

`stet release` writes the site to site/dist. A change has to pass `stet prove --thorough` and
`stet test --thorough --scripts`.

site/src/store.stet has the state, and site/src/views draws it. site/src/rules has the rules, with
no state or views, and its folder proofs has their longer proofs.

| For | Read, in site/src/rules |
|-|-|
| What's saved | course, team and grid, with names, setting and examples |
| Marks | method, which states them, and then footing, filling and marks |
| Flags | pairs and review |
| What's handed out | feedback and mark_sheet |
| Text into cells | cutting, which says which way serves which input, and cell_text |
| Pasting a grid | draft, which uses sheet, layout_guess, summaries and paste |
| Importing | import_table, and then class_list, or directory, submissions and forms_summary |

A file's tests are beside it, and share the steps in helpers.tests. method.stet, `feedback.tells`,
the other spec functions and the tests' plain models look like copies of the code. They check it, so
never merge them with it.

The page uses Stet's look, data tables, dialogs, toasts, tooltips, shortcuts, combobox, uploads,
icons and undo. The ratings grid and its preview are plain tables, and not extra/data_table's grid,
which edits a record's fixed fields and never a list. Here the columns are the students, and the
rows have to stay in the columns' order. The grid does use that package's cell moves and clipboard
reader. An import doesn't use that reader, which judges a whole text's quotation marks at once. Its
preview is lists of sentences, with no columns to sort, so it has no data table.
