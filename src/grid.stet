// A table that has numbers in some of its cells.
//
// A row is cut into pages, and only those with a numbered cell take memory. So a lookup is two
// reads, with no hashing and no branch, and a wide row that's nearly empty stays small.

pub const unnumbered = u32.max_value()

type PageBits = Int where 0 <= it <= 16

pub type Grid {
  page_bits: PageBits,
  pages_per_row: Size,
  pages: List<u32>,  // Page 0 stands for all that have no numbered cell.
  cells: List<u32>,
}

pub fn Grid.new(last_column: u16) -> Grid {
  page_bits = (last_column.bit_width() + 1) / 2
  Grid {
    page_bits,
    pages_per_row: (Int(last_column) >> page_bits) + 1,
    pages: [],
    cells: List.filled(1 << page_bits, unnumbered),
  }
}

pub fn Grid.grow_to(edit self, rows: Int) { @pages.grow_to(rows * @pages_per_row, 0) }

pub inline fn Grid.get(self, row: u32, column: u16) -> u32 { @cells[@cell_index(row, column)] }

pub fn Grid.set(edit self, row: u32, column: u16, number: u32) {
  edit page = @pages[@page_index(row, column)]
  if page == 0 {
    page = u32(@cells.size >> @page_bits)
    @cells.grow_by(1 << @page_bits, unnumbered)
  }

  @cells[@cell_index(row, column)] = number
}

// Visits the column and the number of each numbered cell in a row, from left to right.
pub inline fn Grid.each_in_row(self, row: u32, visit: fn(Int, u32)) {
  for index, page in @pages.chunk(row, @pages_per_row) {
    if page == 0 { continue }
    for offset, number in @cells.chunk(page, 1 << @page_bits) {
      if number != unnumbered { visit((index << @page_bits) + offset, number) }
    }
  }
}

inline fn Grid.page_index(self, row: u32, column: u16) -> Int {
  Int(row) * @pages_per_row + (Int(column) >> @page_bits)
}

inline fn Grid.cell_index(self, row: u32, column: u16) -> Int {
  (Int(@pages[@page_index(row, column)]) << @page_bits) + (Int(column) & ((1 << @page_bits) - 1))
}

test "it holds what a Map would" (last_column: u16, cells: List<(Bool, u16)>) {
  var grid = Grid.new(last_column), model = Map<(Int, Int), u32>()
  grid.grow_to(2)
  for number, (is_second, any_column) in cells {
    (row, column) = (u32(Int(is_second)), min(any_column, last_column))
    expect grid.get(row, column) == (model.get((row, column)) else unnumbered)

    grid.set(row, column, u32(number))
    model[(row, column)] = u32(number)
  }

  var listed = List<((Int, Int), u32)>()
  for row in 0..2 {
    grid.each_in_row(u32(row), (column, number) => listed.push(((row, column), number)))
  }

  expect listed == model.map((key, number) => (key, number)).sorted()
}
