# Peer Rating Grid

A page for a lecturer that turns a group project's shared mark into individual marks, and shows when
one rater or a friendly pair is driving the result. It has no server, and the class is saved only in
the browser. It's written in Stet, whose pages are experimental, and has been tried only in
Chromium.

    stet run --watch    # serves it at http://127.0.0.1:8080, and needs Node 22.15 or later
    stet release        # writes the site to site/dist

## Using it

1. **Paste a team's ratings** from a spreadsheet, with a row for each rater, and give the team's
   mark. Any scale will do, and a missing form can be left out. Four examples show the way. Or use
   **Import class** for a whole class list, and then for its forms as they come in.
2. **Set your limits:** how much of the mark follows the ratings, and the most that anyone can gain
   or lose. Switch on **Whole marks** if your records take no decimals.
3. **Read the flags,** and each mark with one rater removed. If you decide that a form is unfair,
   set it aside. The last 200 changes can be undone, until a reload or a change in another tab.
4. **Hand out the marks.** Copy a student's explanation, or go to Whole class to download a CSV,
   print feedback slips or save a backup.

**You can also paste into a cell** of a team's grid. Each pasted line keeps its row, however many
are blank, and a blank clears its cell. A final line break only ends the last line. A single rating
replaces what's in the cell. Each paste is one Undo. If the page asks whether a block's numbers are
labels, "They're ratings" puts it straight in. But if you've changed anything in that dialog, such
as "Raters are in columns" or the team's name or mark, it goes on as under Paste ratings: it shows
the preview, and waits for Replace ratings.

## Importing a class

Import class takes a pasted table or a CSV file, whose top row says which of two kinds it is.
Headings may be in any order and letter case, and other columns and empty rows are ignored. The
usual limits apply, and example teams are never matched. A preview first lists every problem, with
its line, and what would change. It names each ignored column that has anything in it, once, and
warns of the lines that have something under no heading. Neither stops the import. One Undo takes
back a whole import.

**In a table with tabs,** each cell is judged on its own. It's quoted if it begins and ends with a
quotation mark, and any between them are doubled. It may then have several lines. All other
quotation marks are ordinary text. **A quoted cell can't contain a tab,** since nobody could tell a
comment from swallowed ratings. Such a table is refused, with the line of the mark to remove.

**A class list** has Team, Student and, optionally, ID and Team mark.

- A row means the student with its ID, who takes the row's name; or else that team's student of that
  name, who takes the ID; or else a new student, who's added last.
- A new team needs a mark. A team's marks must agree, and replace its old one. A blank ID or mark
  keeps what's there.
- Nobody is removed or moved. It's a problem if an ID is in another team, a student is listed twice,
  or a row would replace someone's ID.
- Any problem refuses the whole list. An accepted list removes the examples.

**A table of forms** has a row for each submission, under Rater, Teammate 1, Rating 1, Teammate 2,
Rating 2 and so on.

- People are given by ID or, failing that, by name. The rater is sought in the whole class, and
  teammates in the rater's team, which includes the rater.
- A row is skipped whole if it has an unknown or ambiguous person, a teammate listed twice, a rating
  of nobody, a bad rating, or no ratings. The page never guesses at a name, but the lecturer can
  pick who was meant, for that row alone.
- The preview gives the rater's name and team with each line that it lists, if they're known or
  picked.
- A student's last sound row replaces their whole form. Other students keep theirs, and a form
  that's set aside stays so.

**An ID** is text, and is unique in the class, ignoring letter case. IDs are edited with the team,
and stay with their students. When a grid is pasted again they go by name, with a warning if one
would be lost. Once anyone has an ID, the class table and the download have an ID column, and each
slip shows its own student's.

## How a mark is made

Each rating is divided by its rater's own average, which makes it a *share*. Then the gaps are
filled, once, so that holding ratings back doesn't pay:

1. Work out each student's average share from the forms that count.
2. On every student's form, a teammate who's left blank gets that average share. Those who were
   rated divide the sum of their average shares, in proportion to the shares that the form gave
   them. A form that's missing, set aside or has just one rating is all blanks.
3. A student's own cell takes part only if self-ratings count. Someone whom no counted form rates
   stays blank, is "Unrated", and keeps the team mark.
4. Divide each filled form by its own average. One with fewer than two entries is left out.

Say that Bo gives Ana 9 and Cy 2, Cy gives Ana 9 and Bo 10, and Ana has no form. The average shares
are 129.19%, 105.26% and 36.36%, so Ana's filled form gives Bo 148.65% and Cy 51.35%.

What's filled in isn't a rating. It isn't saved or shown as one, and plays no part in pair flags, in
"No form", or in the warning that a mark rests on one rating. The marks with one rater removed are
filled in the same way, and the rater flags follow from those.

**A missing form can still move teammates' marks, and can put two close students out of order.**
With a team mark of 50, Ana gets 57.3 above and Bo 56.8, though Cy rated Bo higher. Had Ana given Bo
10 and Cy 2, she'd still get 57.3, and Bo 59.

A student's *contribution* is the average of their shares on the filled forms, scaled so that the
team averages 100%, and **rounded to a tenth** of a point. The formula uses that rounded figure, so
a mark can be checked from what the page shows:

    mark = team mark + team mark × weight × (contribution − 100%)

The mark is rounded to a tenth too, with a half going away from the team mark, and is held within
the limits and at most 100.

A contribution that's exactly halfway rounds up, and so can one that's just under: 79.94998% is
shown, and used, as 80.0%. That's because each division drops what's below a millionth of a point,
and 0.00005 of a point is added back so that a true half isn't lost. Filling magnifies what was
dropped if all of a student's teammates get next to nothing, as with ratings of 1 beside 1,000,000,
and their contributions can then differ from those that exact fractions give.

### Whole marks

This switch is for the whole class, and starts off, as it does in older classes and backups. It's
saved, backed up and undone like the other settings.

While it's on, the mark above, with its one decimal, is **rounded to the nearest whole number, and a
half goes up.** So 74.46 is first 74.5, and then 75. It's written as 75 on every screen, in the
download and in the feedback. The change from the team mark, the marks with one rater removed and
the flags all go by the rounded marks, so a flag can come or go with the switch. Ratings,
contributions and team marks stay as they are.

If the team mark is whole, that's all. If it has a decimal, **rounding never passes a limit or
crosses the team mark, and equal ratings still get exactly the team mark:**

- **A mark is rounded the other way** if it would pass a limit, or land on the wrong side of the
  team mark. With a team mark of 60.5 and a gain of at most 10, 70.5 becomes 70. With a team mark of
  71.3, a student above 100% whose mark is 71.4 gets 72, since 71 would cost them marks. With a
  team mark of 68.9, a 68.5 becomes 68.
- **A student keeps the team mark, with its decimal,** if nothing may move their mark: they're at
  exactly 100% or unrated, the weight is 0, or the limit on their side is 0. So equal ratings at
  71.5 keep 71.5. The team's screen and Whole class then say that some marks aren't whole.
- A limit of 10 may then leave a gain of 9.5. The feedback calls that the most that anyone "in your
  team" can gain, and likewise for a loss.

### Flags

A **pair** is flagged if each puts the other above their own average, and well above where every
other rater does, comparing only the people whom both forms rate. There has to be at least one such
rater. A **rater** is flagged if removing their form moves someone's mark by the threshold. Where
several raters do, it's whoever moves that person's contribution furthest. A rater is flagged once,
and if the person whom they move most is their partner in a pair, the pair's flag stands for it.

## The rules that it keeps

### Proved

These hold for every grid and setting, with Whole marks on or off. They share two gaps:

- **Reading text is only tested.** That's cutting a paste or a file into cells, finding its headings
  and names, reading a number, and deciding that two spellings are one name. If text is misread, the
  rules below hold for the misreading. That can give wrong marks, as a column headed Sum does.
- **The screens and dialogs are only tested.** That's what they show, and that each one asks for the
  change that the lecturer meant.

**Marks**

- **Doubling all of one student's ratings changes nobody's mark.** Nor does multiplying them by any
  other positive whole number.
- **A team whose ratings are all equal gets exactly the team mark,** whichever forms or ratings are
  missing. That holds even if each rater has a level of their own.
- **Holding back ratings doesn't pay, if the others' forms are all in.** When self-ratings are off
  and every teammate's form is complete and in use, nothing about a student's own form changes their
  contribution: not its ratings, its blanks, its absence or its being set aside. Rounding may move
  it by a tenth of a point at most, which can still tip a whole mark. If a teammate's form has gaps
  too, it can move further.
- If every form is complete and in use, filling changes no contribution, even by rounding.
- Each contribution follows "How a mark is made". The proof uses the statement of that method in
  method.stet, which shares no code with the marking.
- With Whole marks off, each mark is the formula's, to the nearest tenth, unless a limit holds it.
  Which way it goes when it's exactly between two tenths is only tested.
- **With Whole marks on and a whole team mark, that mark is rounded to the nearest whole number, and
  a half goes up.** If the team mark has a decimal, it's rounded to the nearest one that neither
  passes a limit nor crosses the team mark. If there's none, the student keeps the team mark.
- Whole marks changes no contribution, and moves a mark by less than 1.
- No mark goes past the lecturer's limits, or outside 0 to 100.
- Within a team, a greater contribution never earns a lower mark, and 100% or more never loses
  marks.
- A student whom every form rates at least as high as a teammate never gets the lower mark, if
  exactly the same forms rate them both. Without self-ratings, that leaves out any two where one
  rated the other. There the higher rated can get the lower mark, as Bo does above.
- The ratings never lift a whole team, or lower it. Of those who were rated, someone gets at least
  the team mark, and someone at most that. The limits can still move the team's average.

**Flags**

- A pair, or a rater, is flagged if they meet the rule under "Flags" above, and only then. If a
  rater drives several marks, the flag names one. That it's the one moved most is only tested.
- The "nearest other rater" that a pair's flag quotes is the one whose rating comes closest.
- A team always has a flag if removing any one form would move any mark by the threshold. The flag
  may not mention that mark, and several friends who together move marks may get no flag.
- Each form that counts has its marks "with one rater removed", and they're the marks that setting
  it aside would give.
- A student who rates everyone the same is never flagged as half of a pair, and no pair is flagged
  if all the raters give each member the same rating.
- **A flag alone never changes a mark.** The marks beside the flags are those that come from the
  ratings, the forms that were set aside, the team mark and the limits, at any flag threshold.
- **Only the lecturer sets a form aside.** A new team has none set aside, and only the "Use form"
  switch and a flag's button can set one aside. Her earlier decisions can come back by pasting
  again, undo, a backup or another tab.

**Feedback**

- **Feedback never names a rater.** It's the same, word for word, whatever the team and its members
  are called.
- A student's feedback states their own mark, their team's, where they stood and what that changed,
  and nothing else. So it never mentions a flag, or a form that was set aside.
- The slips are printed from a list that has each student once, with their own name, ID, mark and
  feedback.
- Each student's row in the download comes from that list. Its mark has one decimal, unless Whole
  marks is on and the mark is whole. Three things about the download are only tested: that everyone
  is in it once, whether it has an ID column, and how its cells are quoted.

**Changes**

- Changing a rating, or pasting a block of them, changes only those cells. Setting a form aside
  changes no rating and no other form. A change to one team leaves the others alone.
- When students are renamed, added or removed, each rating and set-aside form stays with its
  students.
- Pasting again takes the new ratings. Each student keeps their ID, and their form stays set aside
  or in use, going by their name.
- Before pasting again, the warnings name just the students who would lose their whole form, and
  those who would lose their ID. A student who has neither can be dropped with no warning.
- Each pasted cell becomes the rating that its row's student gave its column's, and a student with
  no row has no ratings. Leaving out totals, and turning the grid round when raters are in columns,
  are only tested.
- A paste or a backup that's accepted has 2 to 16 students in a team, and no blank or repeated name.
  A backup that's accepted has no repeated ID.

**Imports**

- **Outside the examples, a class list never loses a rating or a set-aside decision, or moves one to
  another student.** Each team and student stays in their place. A student keeps their ID or, if
  they had none, their name, and a newcomer has no ratings. No example is left. That each team mark,
  name and ID in the list reaches the right team or student is only tested.
- **Importing forms changes only the ratings given by the raters of its sound rows,** and never an
  example's. Each of those raters gets their last sound row as their whole form.
- **Importing the rows in batches, in order, or importing them twice, ends the same as importing
  them once,** given the same picks.
- In a row that goes in, each rating goes to the teammate who's named beside it, and the form has no
  others.
- The page never guesses who's meant. The rater and each rated teammate is either the only match for
  that ID or name, or the lecturer's pick.
- A row with a bad rating, or a rating of nobody, never goes in. The other reasons to skip a row,
  and that a sound one goes in, are only tested.
- Given which columns are used, every other cell that has something in it is listed as ignored, by
  its heading or else its line. Deciding which are used, the notice of half a pair, showing that
  list, and that nothing else is in it are only tested.

**Crashes**

- The rules' code can't crash, on any pasted text, imported table, backup or grid, unless memory
  runs out. Reading a paste or a backup, importing, reviewing a team and writing the CSV always come
  to an end.

### Checked as it runs

The views and the store aren't proved not to crash. The positions that they look up, and the
positions and settings that they pass to the rules, are checked each time. The examples are checked
when the page is built.

### Only tested

Besides what's named above:

- That dropping the millionths doesn't change a contribution, except just under a half. It's
  compared with a plain version on generated grids of ratings from 0 to 9, and with figures worked
  out separately. That also tests that leveling a form before it's divided, as method.stet and the
  code do, comes to the same as the steps above.
- **That an imported class has the marks and flags that pasting its grids would give.** Generated
  teams are brought in both ways, and compared.
- Which student a class list's row means, which lists are refused, and that an accepted one leaves
  no repeated name or ID. Both imports are compared with plain versions, on generated tables. What a
  preview says is only tested too.
- That no comment changes what a table with tabs brings in. Generated comments are tried in every
  pair of places, and the cutting into cells is compared with a plain version. There's one gap. If a
  line's last comment leaves a quotation mark open, and the next line starts with a comment, the
  text can be exactly that of another sound table, and is read as that. It takes a line that's
  short, or a comment that has both a tab and a line break.
- That what's pasted into a cell lands cell for cell, as one Undo. Every row and column of up to
  three ratings, blanks and ditto marks is tried, and so are generated blocks.
- That a sound paste or backup is accepted, and that the page asks when numbers could be labels.
- That the screens show the same mark as the feedback, the slips and the download, that switching
  Whole marks on and off loses nothing, and the warning about marks that aren't whole.
- That each control asks for the right change, and saving, undo, the download and the printout.
- That a tab never saves over a class that it hasn't shown, and an open dialog never undoes another
  tab's change. The lecturer is told instead. Two saves within a few milliseconds can still collide.
- All that's drawn, which is also tried on generated teams and by random clicks.

## Where the brief was silent

- Self-ratings don't count unless the lecturer switches them on.
- A blank is filled in, but a zero counts. A form that's all zeros treats everyone equally, and a
  form's only rating is left out, since it compares nobody.
- There's no penalty for a missing form. A student whom everyone leaves blank keeps the team mark,
  where zeros would cost them marks.
- A slip has the student's name and not the team's, since a team may be named after a rater.
- Without self-ratings, a team of two always gets the team mark, and a team of three can't be
  checked for pairs. The page says so in place of an all clear.
- Marks are out of 100, to one decimal. Ratings are from 0 to 1,000,000, to two decimals, and a team
  has 2 to 16 students. Anything else is refused, and not rounded. That includes 1,000 and 1.000,
  which could be one or a thousand.
- The page guesses which edges of a paste have names, and shows how it read them. If numbers match
  along both edges, it asks whether they're labels or ratings. It also asks if one edge has three or
  more different numbers that count up, or are all above every rating. It only takes them for labels
  unasked if they match, and are over 100 and over ten times every rating. Other numbers along an
  edge, such as 7, 3, 9, look just like ratings and get only the preview, so the lecturer has to
  tick the box that says they're names.
- A pasted row or column that's headed Total, Totals or Average, in any letter case, is left out
  whatever it holds, and the dialog says so. **Any other heading, such as Sum or Mean, becomes a
  student.** The corner between two edges of names heads nothing. Saved teams and the edit dialog
  can have a student of any name.
- A block that's pasted into a cell is checked for labels in the same way, unless it's a single row
  or column. A single cell that isn't a rating replaces the cell's text, and is refused as if it had
  been typed.
- In a pasted row, column or grid with tabs, two ditto marks (") aren't read as one quoted cell. In
  place of ratings, they're refused.
- The class is saved in the browser's local storage, so a browser that's killed can lose a minute's
  work. What's in a dialog that hasn't been submitted isn't kept.
- A backup may repeat a team's name.
- If the saved class can't be read, the page says so and offers it as a download.
- Where commas or semicolons separate the cells, a quotation mark that opens a cell has to close it,
  or the paste is refused. Elsewhere, as in a spreadsheet's tabs, an unclosed one is part of the
  name.
- A pasted row that's short is refused, since its ratings could land on the wrong students. That
  goes for one that may only lack its total. The last row may lack its last cell if that's a
  self-rating, and the top row may lack its corner if its first student is down the side too.
- Pasting again replaces all of a team's ratings. The dialog first names each student whose form
  would be lost, even one that's set aside, and the lecturer can still go ahead. A student whose
  name is spelled differently in the new paste is named too.
- A form that's set aside is known by its student's name. If a new paste lacks that name, the
  lecturer is warned that the form could count again.
- A screen reader hears a flagged team in the list with its number of flags, as in "Lanterns, 1
  flag".
- In a small team, a student may guess from their mark what others said. The lecturer is warned when
  a mark rests on just one teammate's rating.

For imports and IDs:

- **The download writes an ID as it is, so that it can be matched.** A spreadsheet that opens the
  file directly may show 007 as 7, so bring that column in as text. Only an ID that could run as a
  formula gets a ' before it.
- A class list's rows are matched with the class as it was before. So two students can swap names,
  but renaming Bo and adding a new Bo takes two imports.
- A team that's matched, or a student who's matched by name, keeps their spelling, and so does an
  ID. A list can't name a team if a backup has given two teams that name.
- "Submitted more than once" counts skipped rows too, and says which line is used.
- A pick lasts while its row and its student stay the same. It isn't saved, so the same row needs it
  again in a later import.
- In a table of forms, a dash, x or n/a is a blank rating, as it is in a grid. As a teammate, it's
  an unknown person.
- Cells can be separated by tabs, commas or semicolons, and a file has to be UTF-8. A short row ends
  in blanks, and cells beyond the last heading are ignored. A problem's line is the line of text
  where its row starts, counting blank lines and those inside a quoted comment.
- A table is refused if a heading that's used is repeated, or if a quotation mark isn't closed where
  commas or semicolons separate the cells. A Teammate or Rating column without its partner is
  ignored, and the preview says so even if it's empty. Ignored columns that have the same heading
  are named once between them. A top row that fits both kinds is read as forms.
- With tabs, a comment that ends one line can also run into one that starts the next, with no tab
  between them. So if the first column is ignored, a table is refused in the same way when a row has
  both a quoted cell of several lines and two or more cells filled beyond the last heading.
- After an import, the page shows Whole class. An example becomes the lecturer's own if she gives
  one of its students an ID.
- On a narrow screen, the samples beside the offer to import are folded away until she asks for
  them. The dialog's own always show.

## The code

site/src/rules has the rules, with no state or views, and their proofs. Start at method.stet,
footing.stet, filling.stet and marks.stet. Importing is in import_table.stet, tabbed.stet,
class_list.stet and submissions.stet. site/src/store.stet has the state, and site/src/views draws
it.

The page uses Stet's look, data tables, dialogs, toasts, tooltips, shortcuts, combobox, uploads,
icons and undo. The ratings grid and its preview are plain tables, and not extra/data_table's grid,
which edits a record's fixed fields and never a list. Here the columns are the students, and the
rows have to stay in the columns' order. The grid does use that package's cell moves and clipboard
reader. An import doesn't use that reader, which judges a whole text's quotation marks at once. Its
preview is lists of sentences, with no columns to sort, so it has no data table.
