test "a shape is learned from its first line" {
  lines = "17,1.5000,-52000.50,2,1\n".repeat(1000)
  columns: List<Column?> = [none, :weight, :income, :adults, :children]
  var shapes = Shapes.new(), rows = Rows.new()
  expect shapes.read(lines + " ".repeat(line_size), 0, lines.size, columns, edit rows)
  expect shapes.misses == 1 and rows.size == 1000
  expect rows.entries[..1000].all(entry => entry == Entry { income: -5_200_050, weight: 15_000 })
}
