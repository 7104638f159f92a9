import ./samples { catalog_of, disk_table }

test "a module may have many builds, and a table may be given twice" {
  expect catalog_of([disk_table, disk_table.replace("BB", "CC"), disk_table]).tables.size == 2
}

test "two tables can't disagree about one build" {
  expect catalog_of([disk_table, disk_table.replace("seek", "spin")]) fails Conflict { .. }
}
