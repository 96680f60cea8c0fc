test tabbed_rows {
  "a\t\n\nb"                     => [["a", ""], [""], ["b"]]
  "\"a\nb\"\t\"say \"\"hi\"\"\"" => [["a\nb", "say \"hi\""]]
  "\"\"\t\"\"\"\"\t\""           => [["", "\"", "\""]]
  "\"a\" b\t \"c\"\t\"d\"e\""    => [["\"a\" b", " \"c\"", "\"d\"e\""]]
  "\"a\n\"é\"\té\""              => [["\"a"], ["é", "é\""]]
  "\"a\tb\""                     => [["a\tb"]]
  "'007\t\"'=a\"\t'tis"          => [["007", "=a", "'tis"]]
}

// It tries each place where the cell could end.
fn plain_rows(text: Str) -> List<List<Text>> {
  var found: List<List<Text>> = [[]], start = 0
  while start <= text.size {
    ends = List
      .filled_by(text.size + 1, at => at)
      .filter(at => at >= start and (at == text.size or text[at] is '\t' | '\n'))
    end = ends.first_where(at => unquoted(text[start..at]) is not none) else ends[0]
    found[found.size - 1].push(unquoted(text[start..end]) else Text(text[start..end]))
    if end < text.size and text[end] == '\n' { found.push([]) }
    start = end + 1
  }

  found
}

fn unquoted(cell: Str) -> Text? {
  between = try (try cell.strip_prefix("\"")).strip_suffix("\"")
  if between.replace("\"\"", "").has('"') { none } else { between.replace("\"\"", "\"") }
}

test "every text of up to seven signs is cut as the plain version cuts it" {
  var texts: List<Text> = [""]
  for _ in 0..7 {
    texts = texts.flat_map(text => ["{text}\"", "{text}\t", "{text}\n", "{text}a"])
    for text in texts { expect tabbed_rows(text) == plain_rows(text) }
  }
}
