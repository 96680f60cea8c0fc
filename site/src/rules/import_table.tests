fn entry(teammate: Str, rating: Str) -> Entry { Entry { teammate, rating } }

test "a class list reads the same with any separator, line ending and order of headings" {
  (separator, ending) = (each(",", ";", "\t"), each("\n", "\r\n", "\r"))
  text = "\u{feff} id |Notes|STUDENT|Team Mark|team\n007|a|Ana|50|Owls\n\n||||\n|b|||\n||\"Lee, Dee\"|| Foxes\n008||Bo"
  expect read(text.replace("|", separator).replace("\n", ending))
    == :class_list(
      [
        Listing { line: 2, team: "Owls", student: "Ana", id: "007", mark: "50" },
        Listing { line: 6, team: "Foxes", student: "Lee, Dee" },
        Listing { line: 7, team: "", student: "Bo", id: "008" },
      ],
      Ignored { spares: ["Notes"] },
    )
}

test "with tabs, a name needs no quotes, and may have one that isn't closed" {
  name = each("Lee, Dee", "Lee; Dee", "\"Dee")
  expect read("Team\tStudent\nFoxes\t{name}\nFoxes\tEve\n") == :class_list(
    [
      Listing { line: 2, team: "Foxes", student: name },
      Listing { line: 3, team: "Foxes", student: "Eve" },
    ],
    Ignored {},
  )
}

test "each teammate goes with the rating of the same number, whatever a comment holds" {
  text = "\nRating 10|\"Why; and,\thow?\"|teammate 2|RATER|Team|Student|Teammate 10|Rating 2\n"
    + "4|\"one;\ttwo,\n\"\"three\"\"\"|Bo|Ana|Owls||Cy|3\n|late\n|||Bo"
  separator = each(",", ";", "\t")
  allowed = if separator == "\t" { text.replace("\t", " ") } else { text }
  expect read(allowed.replace("|", separator))
    == :forms(
      [
        Submission { line: 3, rater: "Ana", entries: [entry("Bo", "3"), entry("Cy", "4")] },
        Submission { line: 6, rater: "Bo", entries: [entry("", ""), entry("", "")] },
      ],
      Ignored {
        spares: [if separator == "\t" { "Why; and, how?" } else { "Why; and,\thow?" }, "Team"],
      },
    )
}

test "half a pair is ignored, and named" {
  text = "Rater,Teammate 1,Rating 1,Teammate 2,Rating 2,Teammate 3,Rating 4\nAna,Bo,1,Cy,2,Di,3"
  expect read(text)
    == :forms(
      [Submission { line: 2, rater: "Ana", entries: [entry("Bo", "1"), entry("Cy", "2")] }],
      Ignored { half_pairs: ["Teammate 3", "Rating 4"] },
    )
}

test "a top row of neither kind is refused, with the headings of both" {
  top = each(
    "Team,Rater,Rated,Rating",
    "Student,ID",
    "Rater,Teammate 1,Rating 1",
    "Rater,Teammate 1,Rating 1,Teammate 2,Rating 3",
    "Teammate 1,Rating 1,Teammate 2,Rating 2",
    "Owls,Ana",
  )
  expect read("{top}\nTeam,Student") == :refused(unknown_kind)
}

test "a heading that's repeated is refused, unless its column is ignored" {
  expect read("Team,Student,student")
    == :refused("Two columns are headed “student”. Rename or remove one.")
  expect read("Rater,Teammate 1,Rating 1,Teammate 2,Rating 2,Rating 1") is :refused(_)
  expect read("Team,Student,Notes,Notes,Rater,Rater,,") == :class_list([], Ignored {})
}

test "a quotation mark that isn't closed is refused, with its line" {
  expect read("Team,Student\nOwls,Ana\nOwls,\"Bo\nOwls,Cy")
    == :refused("Line 3: A quotation mark isn't closed. Close it, or remove it.")
}

test "with tabs, a quoted cell that would swallow others is refused, with the line of its mark" {
  (text, line) = each(
    ("\nTeam|Student|\"Why|how?\"\nOwls|Ana", 2),
    ("Team|\"Notes|Student\nOwls|5\"|Ana", 1),
    ("Team|Student|Why|How\r\nOwls|Ana|\"a\r\nb\"\r\n\r\nOwls|Bo|\"c\r\nd\"|\"e\r\nOwls|Cy|5\"", 6),
    ("Team|Student|Why|How\nOwls|Ana\n||\"|\"", 3),
    ("Why|Team|Student|How\n|Owls|Ana|\"Good\n5\"|Owls|Bo|", 2),
  )
  expect read(text.replace("|", "\t"))
    == :refused("Line {line}: A quotation mark there would swallow other cells. Remove it.")
}

test "a stray cell after a comment of two lines is no reason to refuse a table" {
  text = each(
    "When|Team|Student|How\n9:00|Owls|Ana|\"Good\nwork\"|5",
    "Team|Student|How\nOwls|Ana|\"Good\nwork\"|4|5",
  )
  expect contents(read(text.replace("|", "\t"))) == [["Owls", "Ana", "", ""]]
}

test "nor is it if the first column is half a pair, which isn't taken for a column of comments" {
  text = "Rating 3|Rater|Teammate 1|Rating 1|Teammate 2|Rating 2|How\n|Ana|Bo|1|Cy|2|\"a\nb\"|4|5"
  expect contents(read(text.replace("|", "\t"))) == [["Ana", "Bo", "1", "Cy", "2"]]
}

expect read(" \n\t") == :nothing

type Piece = mark | word | line_break | tab

table Piece.text(self) -> Str {
  :mark       => "\""
  :word       => "so so"
  :line_break => "\n"
  :tab        => "\t"
}

data Comment { pieces: List<Piece>, is_quoted: Bool } where pieces.size <= 4

// A spreadsheet has to quote a cell that has a line break or a tab, and may leave any other bare.
fn Comment.is_bare(self) -> Bool {
  not (@is_quoted or @pieces.has(:line_break) or @pieces.has(:tab))
}

fn Comment.written(self) -> Text {
  text = @pieces.map(it => Text(it.text())).join("")
  if @is_bare() { text } else { "\"{text.replace("\"", "\"\"")}\"" }
}

fn Comment.is_left_open(self) -> Bool { @is_bare() and @pieces.first() == :mark }

// Such a comment is never a reason to refuse a table.
fn Comment.is_harmless(self) -> Bool { not @pieces.has(:tab) and not @is_left_open() }

// If this starts the line after a comment that's left open, its own opening mark closes that one.
// The text is then just that of another table, in which this comment's lines are rows.
fn Comment.could_be_rows(self) -> Bool {
  @pieces.has(:tab) and @pieces.has(:line_break) and @pieces.first_where(it => it != :mark) != :word
}

// Each * is a place for a comment. A spreadsheet puts the ' before an ID to keep it as text.
const commented: List<Text> = [
  "Why|Team|Student|How|ID|Notes\n*|Owls|Ana|*|'007|*\n*|Owls|Robert \"Bob\" Li|*||*\n*|Owls|\"Lee, Dee\"|*|9|*",
  "Team|Student|Notes\nOwls|Ana|*\nOwls|\"Lee, Dee\"|*\nOwls|Cy|*\n",
  "Why|Rater|Teammate 1|Rating 1|How|Teammate 2|Rating 2|Notes\n*|Ana|Bo|1|*|Cy|2|*\n*|Bo|Ana|3|*|Cy|4|*\n*|Cy|Bo|5",
]

fn filled(template: Str, comments: [Text]) -> Text {
  var text = ""
  for place, part in template.replace("|", "\t").split('*').list() {
    text.add("{part}{comments.get(place) else ""}")
  }

  text
}

// Returns the students or the ratings, without their lines.
fn contents(table: Table) -> List<List<Text>> {
  match table {
    :class_list(rows, _) => rows.map(it => [it.team, it.student, it.id, it.mark])
    :forms(rows, _) =>
      rows.map(row => [row.rater] + row.entries.flat_map(it => [it.teammate, it.rating]))
    else => []
  }
}

test "with tabs, no comment changes what goes in, unless the table is refused for its quotation mark" (
  one: Comment,
  other: Comment,
  rest: Comment,
) {
  drawn = [one, other, rest]
  if drawn.any(it => it.is_left_open()) and drawn.any(it => it.could_be_rows()) { return }

  for template in commented {
    expected = contents(read(filled(template, [])))
    expect expected.size == 3
    places = template.bytes.count(byte => byte == '*')
    for later in 0..places {
      for earlier in 0..later {
        comments = List.filled_by(places, place => {
          (if place == earlier { one } else if place == later { other } else { rest }).written()
        })

        table = read(filled(template, comments))
        if table is :refused(reason) {
          expect reason.contains("quotation mark")
          expect not drawn.all(it => it.is_harmless())
        } else {
          expect contents(table) == expected
        }
      }
    }
  }
}
