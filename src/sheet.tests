import ./samples { no_dittos }

test "a spreadsheet's export is read, however its headings are written" {
  text = "\u{feff}Cost, TO ,Job\r\n9, 2m ,\"Drains, north\"\r\n,,\r\n\r\n1,3m,Fence"
  found = rows(text, ["job", "to"], ["note"])
  expect found.map(row => "{row.line}|{row.cell("job")}|{row.cell("to")}|{row.cell("note")}")
    == ["2|Drains, north|2m|", "5|Fence|3m|"]
}

expect rows("job\n", ["job"]).is_empty()
expect rows("", ["job"]) fails BadSheet { line: 1, message: `there's no "job" column` }
expect rows("job,Job\n", ["job"]) fails BadSheet { line: 1, .. }
expect rows("job\na\nb,c\n", ["job"]) fails BadSheet { line: 3, .. }
expect rows("job\n\"a\n", ["job"]) fails BadSheet { line: 2, message: "a quote isn't closed" }

test "a blank row is skipped, however many cells it has and wherever it is" {
  blank = each("", "  ", ",", ",,,", " ,\t")
  found = rows("{blank}\njob,from,to\nA,1m,2m\n{blank}\nB,3m,4m\n{blank}", ["job"])
  expect found.map(row => "{row.line}|{row.cell("job")}") == ["3|A", "5|B"]
}

test "a heading may be repeated only if its column is ignored" {
  expect rows("cost,job,Cost,cost\n1,A,2,3\n", ["job"]).map(row => copy row.cell("job")) == ["A"]
  expect rows("job,note,Note\n", ["job"], ["note"]) fails BadSheet {
    line: 1,
    message: "two columns have the same name",
  }
}

test "a row that's short or long stops the file, so no cell is read from the wrong column" {
  expect rows("job,to\nA,1m\n{each("B", "B,2m,", "B, north,2m")}\n", ["job", "to"]) fails BadSheet {
    line: 3,
    message: "a row has a different number of cells than the header",
  }
}

test "a cell that looks like ditto marks is refused at the line where its row starts" {
  cell = each(",\n", "\n,", " \t,a\nb", "\t \r\na,b", "\ra,b", ",a\r")
  expect rows("job,note\n\n\"A\nnorth\",\"{cell}\"\n", ["job"]) fails BadSheet {
    line: 3,
    message: no_dittos,
  }

  expect rows("\njob,\"{cell}\"\n", ["job"]) fails BadSheet { line: 2, message: no_dittos }
}

test "any other cell may have commas and line breaks" {
  cell = each("a,\nb", " a\n,", "\nLocked", " \r\n", ", north", "\",\n")
  found = rows("job,note\nA,\"{cell.replace("\"", "\"\"")}\"\n", ["job", "note"])
  expect found.map(row => copy row.cell("note")) == [cell.trim()]
}

// A cell as someone might type it into a text file.
table Typed    | text: Str {
  empty        | ""
  word         | "North"
  ditto        | "\""
  padded_ditto | "\" \t"
  inset_ditto  | " \""
  remark       | "\"Rusty, seized.\nPaint it.\""
}

test "a sheet that's typed by hand is refused, or has every row" (
  around_jobs: [(Typed, Typed); 3],
) {
  ending = each("\n", "\r\n")
  var text = "gang,job,note{ending}"
  for at, (gang, note) in around_jobs { text.add("{gang.text},Job {at},{note.text}{ending}") }

  found = rows(text, ["job"]) catch _ { return }
  expect found.map(row => copy row.cell("job")) == ["Job 0", "Job 1", "Job 2"]
}

table Unseen      | text: Str {
  space           | " "
  tab             | "\t"
  line_break      | "\r\n"
  no_break_space  | "\u{a0}"
  zero_width      | "\u{200b}"
  byte_order_mark | "\u{feff}"
}

fn padded(before: [Unseen], text: Str, after: [Unseen]) -> Text {
  "{before.map(pad => pad.text).join("")}{text}{after.map(pad => pad.text).join("")}"
}

test "a heading is read as it looks" (before: List<Unseen>, after: List<Unseen>) {
  found = rows("job,\"{padded(before, "Note", after)}\"\nA,wet\n", ["job"], ["note"])
  expect found[0].cell("note") == "wet"
}

test "unseen characters are ignored only at the ends of a heading" {
  pad = each("\u{a0}", "\u{200b}", "\u{feff}")
  expect rows("job\n{pad}A{pad}\n", ["job"])[0].cell("job") == "{pad}A{pad}"
  expect rows("j{pad}ob\n", ["job"]) fails BadSheet { line: 1, message: `there's no "job" column` }
  expect rows("job,job{pad}\n", ["job"]) fails BadSheet {
    line: 1,
    message: "two columns have the same name",
  }
}

test "a heading with section in it is ignored only beside a section column" {
  heading = each("Section name", "CROSS-SECTION", "section\u{2003}")
  expect rows("{heading},job\nB,A\n", ["job"], watched: ["section"]) fails BadSheet { line: 1, .. }
  expect rows("{heading},job,Section\nB,A,C\n", ["job"], watched: ["section"])[0].cell("section")
    == "C"
}

test "any other heading is ignored, however near it is to a column's" {
  found = rows("job,Branch,Sect.,Notes\nA,B,C,D\n", ["job"], ["note"], watched: ["section"])
  expect found[0].cell("section") == "" and found[0].cell("note") == ""
}
