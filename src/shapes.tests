test "a shape is learned from its first line" {
  lines = "17,1.5000,-52000.50,2,1\n".repeat(1000)
  columns: List<Column?> = [none, :weight, :income, :adults, :children]
  var shapes = Shapes.new(), rows = Rows.new()
  expect shapes.read(lines + " ".repeat(line_size), 0, lines.size, columns, edit rows)
  expect shapes.misses == 1 and rows.size == 1000
  expect rows.entries[..1000].all(entry => entry == Entry { income: -5_200_050, weight: 15_000 })
}

test "a line whose hash picks the wrong shape is still read rightly, or refused" {
  line = "a7,\"x y\",12.34560,-520.5,02,1\r\n"
  columns: List<Column?> = [none, none, :weight, :income, :adults, :children]
  var shapes = Shapes.new()
  shapes.known.fill(Shape.of(line, columns) else panic("the line has a shape"))

  var bytes = concat([line, " ".repeat(line_size)])
  at = each(0..line.size)
  for byte in 0..256 {
    bytes[at] = u8(byte)
    size = shapes.stage(line_at(bytes, 0), 0)
    if byte == line[at] { expect size == line.size }
    if size == 0 { continue }

    var staged = Rows.new(), plain = Rows.new()
    shapes.staged = 1
    expect shapes.unstage(columns, edit staged)
    expect quick_rows.read_line(bytes, 0, columns, edit plain) == size
    expect (staged.entries[0], staged.families[0]) == (plain.entries[0], plain.families[0])
  }
}

test "two statuses of one length share a shape" {
  lines = "1,2,3,4,\"separate\"\n1,2,3,4,\"survivor\"\n".repeat(500)
  columns: List<Column?> = [:weight, :income, :adults, :children, :filing]
  var shapes = Shapes.new(), read = Rows.new()
  expect shapes.read(lines + " ".repeat(line_size), 0, lines.size, columns, edit read)
  expect shapes.misses == 1 and read.size == 1000

  filing = each(Status.separate, Status.survivor)
  expect read.families[..1000].count(family => rows.profile_of(family).filing == filing) == 500
}

test "quotes and spaces around a status don't take each other's slot" {
  lines = "1,2,3,4,\"joint\"\n1,2,3,4, joint \n".repeat(500)
  columns: List<Column?> = [:weight, :income, :adults, :children, :filing]
  var shapes = Shapes.new(), read = Rows.new()
  expect shapes.read(lines + " ".repeat(line_size), 0, lines.size, columns, edit read)
  expect shapes.misses == 2
}
