# Peer Rating Grid

A page for a lecturer that turns a group project's shared mark into individual marks, and shows when
one rater or a friendly pair is driving the result. It has no server, and the class is saved only in
the browser. It's written in Stet, whose pages are experimental, and has been tried only in Chromium.

    stet run --watch    # serves it at http://127.0.0.1:8080, and needs Node 22.15 or later
    stet release        # writes the site to site/dist

## Using it

1. **Paste a team's ratings** from a spreadsheet, with a row for each rater, and give the team's
   mark. Any scale will do, and a missing form can be left out. Four examples show the way.
2. **Set your limits:** how much of the mark follows the ratings, and the most that anyone can gain
   or lose.
3. **Read the flags,** and each mark with one rater removed. If you decide that a form is unfair,
   set it aside. Any change can be undone until the page is reloaded or another tab makes one.
4. **Hand out the marks.** Copy a student's explanation, or go to Whole class to download a CSV,
   print feedback slips or save a backup.

## How a mark is made

Each rating is divided by its rater's own average. A student's *contribution* is the average of the
shares that they received, scaled so that the team averages 100%. It's rounded to a tenth of a
point before it's used, so that a mark can be checked from the figure on the page. A half rounds up,
and so can a figure that's just under one: 79.94998% is shown, and used, as 80.0%. That's because each
division drops what's below a millionth of a point, and 0.00005 is added back so that a true half
isn't lost. Then

    mark = team mark + team mark × weight × (contribution − 100%)

rounded to a tenth, and held within the limits and at most 100.

A **pair** is flagged if each puts the other above their own average, and well above where every
other rater does, comparing only the people whom both forms rate. A **rater** is flagged if removing
their form moves someone's mark by the threshold. Where several raters do, it's the one with the most
pull on that person.

## The rules that it keeps

These are proved for every grid and setting, about the code in site/src/rules. The proofs cover
calls that return, so they don't rule out a crash.

- **Doubling all of one student's ratings changes nobody's mark.** Nor does multiplying them by any
  other positive whole number.
- **A team whose ratings are all equal gets exactly the team mark,** whichever forms or ratings are
  missing. That holds even if each rater has a level of their own.
- **Feedback never names a rater.** It's the same, word for word, whatever the team and its members
  are called.
- **A flag alone never changes a mark.** The marks beside the flags are those that come from the
  ratings, the forms that were set aside, the team mark and the limits, at any flag threshold.
- No mark goes past the lecturer's limits, or outside 0 to 100.
- Given a contribution, the mark follows the formula above. A greater contribution never earns a
  lower mark, and 100% or more never loses marks.
- A mark "with one rater removed" is the mark that setting that form aside would give.
- A student who rates everyone the same is never flagged as half of a pair, and no pair is flagged
  if all the raters give each member the same rating.

These are only tested:

- That contributions are right. They're compared with a plain version on generated grids, and with
  figures that were worked out separately.
- That the pairs and raters who ought to be flagged are.
- What the feedback says, including that it doesn't mention a flag or a form that was set aside.
- Reading pasted text, editing a team, saving, undo, the download, the printout and all that's drawn.

## Where the brief was silent

- Self-ratings don't count unless the lecturer switches them on.
- A blank is left out, but a zero counts. A form that's all zeros treats everyone equally, and a form
  with just one rating is left out, since it compares nobody.
- There's no penalty for a missing form. A student whom nobody rated keeps the team mark.
- Without self-ratings, a team of two always gets the team mark, and a team of three can't be checked
  for pairs. The page says so in place of an all clear.
- Marks are out of 100, to one decimal. Ratings are from 0 to 1,000,000, to two decimals, and a team
  has 2 to 16 students. Anything else is refused, and not rounded.
- In a small team, a student may guess from their mark what others said. The lecturer is warned when
  a mark rests on just one teammate's rating.

## The code

site/src/rules has the rules, with no state or views, and their proofs. Start at footing.stet and
marks.stet. site/src/store.stet has the state, and site/src/views draws it.

The page uses Stet's look, data tables, dialogs, toasts, tooltips, shortcuts, uploads, icons and
undo. The ratings grid and its preview are plain tables, and not extra/data_table's grid, which
edits a record's fixed fields and never a list. Here the columns are the students, and the rows have
to stay in the columns' order. The grid does use that package's cell moves and clipboard reader.
