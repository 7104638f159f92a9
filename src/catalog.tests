import ./samples { catalog_of, disk_table }

test "a module may have many builds, and a table may be given twice" {
  expect catalog_of([disk_table, disk_table.replace("BB", "CC"), disk_table]).tables.size == 2
}

test "two tables can't disagree about one build" {
  expect catalog_of([disk_table, disk_table.replace("seek", "spin")]) fails Conflict { .. }
}

const call_table = disk_table + "FILE 0 a.c\nINLINE_ORIGIN 0 g\nINLINE 0 5 0 0 10 8\n0 80 7 0\n"

test "tables that give different places only disagree if places are read" {
  (from, to) = each(("a.c", "b.c"), ("0 5 0", "0 6 0"), ("7 0", "8 0"), ("\n0 80 7 0", ""))
  other = call_table.replace(from, to)
  expect catalog_of([call_table, other], reads_places: true) fails Conflict { .. }
  expect catalog_of([call_table, other]).tables.size == 1
}

// The LINE of each byte from 0 to 5. The function only covers 1 to 4.
type Line = u8 where it < 3
type Lines = [Line; 6]

// `splits` says where a record ends even though the next has the same LINE.
fn table_with(lines: Lines, splits: [Bool; 6], file: Int) -> Text {
  var contents = "MODULE Linux x86_64 BB disk\nFILE {file} a.c\nFUNC 1 4 0 seek\n", start = 0
  for at, line in lines {
    if splits[at] or lines.get(at + 1) != line {
      contents.add("{start} {at + 1 - start} {line} {file}\n")
      start = at + 1
    }
  }

  contents
}

test "two tables disagree just when a byte's place differs" (
  lines: Lines,
  splits: ([Bool; 6], [Bool; 6]),
  new_line: Line,
) {
  var changed = lines
  changed[each(0..6)] = new_line
  first = table_with(lines, splits.0, file: 0)
  second = table_with(changed, splits.1, file: 9)
  if changed[1..5] == lines[1..5] {
    expect catalog_of([first, second], reads_places: true).tables.size == 1
  } else {
    expect catalog_of([first, second], reads_places: true) fails Conflict { .. }
  }
}
