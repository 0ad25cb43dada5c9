// A table that has numbers in some of its cells.
//
// A row is cut into pages, and only those with a numbered cell take memory. So a lookup is two
// reads, with no hashing and no branch, and a wide row that's nearly empty stays small.
import masks
import ./bits { each_bit }

pub const unnumbered = u32.max_value()

const page_size = 32

type PageCount = Int where 1 <= it <= (1 << 16) / page_size

pub type Grid {
  pages_per_row: PageCount,
  page_numbers: List<u32> = [],

  // Page 0 stands for all that have no numbered cell.
  pages: List<[u32; page_size]> = [[unnumbered; page_size]],
}

pub fn Grid.new(last_column: u16) -> Grid {
  Grid { pages_per_row: Int(last_column) / page_size + 1 }
}

pub inline fn Grid.grow_to(edit self, rows: Int) {
  if rows * @pages_per_row > @page_numbers.size { @page_numbers.grow_to(rows * @pages_per_row, 0) }
}

pub inline fn Grid.get(self, row: u32, column: u16) -> u32 {
  @pages[@page_numbers[@page_index(row, column)]][column % page_size]
}

pub inline fn Grid.set(edit self, row: u32, column: u16, number: u32) {
  edit page_number = @page_numbers[@page_index(row, column)]
  if page_number == 0 {
    page_number = u32(@pages.size)
    @pages.push([unnumbered; page_size])
  }

  @pages[page_number][column % page_size] = number
}

// Gives each numbered cell in a row a new number, from left to right. `renumber` gets its column
// and its old number.
pub inline fn Grid.replace_in_row(edit self, row: u32, renumber: fn(Int, u32) -> u32) {
  for index, page_number in @page_numbers.chunk(row, @pages_per_row) {
    if page_number == 0 { continue }
    edit page = @pages[page_number]
    each_bit(masks.bitmask_x32(offset => page[offset] != unnumbered), offset => {
      page[offset] = renumber(index * page_size + offset, page[offset])
    })
  }
}

inline fn Grid.page_index(self, row: u32, column: u16) -> Int {
  Int(row) * @pages_per_row + column / page_size
}

test "it holds what a Map would" (last_column: u16, cells: List<(Bool, u16)>) {
  var grid = Grid.new(last_column), model = Map<(Int, Int), u32>()
  grid.grow_to(2)
  for number, (is_second, any_column) in cells {
    (row, column) = (u32(Int(is_second)), min(any_column, last_column))
    expect grid.get(row, column) == (model.get((row, column)) else unnumbered)

    grid.set(row, column, u32(number))
    model[(row, column)] = u32(number)
  }

  var listed = List<((Int, Int), u32)>()
  for row in 0..2 {
    grid.replace_in_row(u32(row), (column, number) => {
      listed.push(((row, column), number))
      number + 1
    })
  }

  expect listed == model.map((key, number) => (key, number)).sorted()
  for (row, column), number in model { expect grid.get(u32(row), u16(column)) == number + 1 }
}
