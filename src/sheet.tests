test "a spreadsheet's export is read, however its headings are written" {
  text = "\u{feff}Cost, TO ,Job\r\n9, 2m ,\"Drains, north\"\r\n,,\r\n\r\n1,3m,Fence"
  found = rows(text, ["job", "to"], ["note"])
  expect found.map(row => "{row.line}|{row.cell("job")}|{row.cell("to")}|{row.cell("note")}")
    == ["2|Drains, north|2m|", "5|Fence|3m|"]
}

expect rows("job\n", ["job"]).is_empty()
expect rows("", ["job"]) fails BadSheet { line: 1, message: `there's no "job" column` }
expect rows("job,Job\n", ["job"]) fails BadSheet { line: 1, .. }
expect rows("job\na\nb,c\n", ["job"]) fails BadSheet { line: 3, .. }
expect rows("job\n\"a\n", ["job"]) fails BadSheet { line: 2, message: "a quote isn't closed" }
