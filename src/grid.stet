// A table that has numbers in some of its cells.
//
// A row is cut into pages, and only those with a numbered cell take memory. So a lookup is two
// reads, with no hashing. That's wasteful for a million rows with a cell or two each, so if a grid
// gets large and stays nearly empty, its later rows are sorted lists.
import masks
import ./bits { each_bit }

pub const unnumbered = u32.max_value()

const page_size = 32

// Rows are paged for as long as they take no more words than this, and a page for every two cells.
const usual_spare_words = 1 << 22

type PageCount = Int where 1 <= it <= (1 << 16) / page_size

type Cell { column: u16, number: u32 }

pub type Grid {
  pages_per_row: PageCount,
  page_numbers: List<u32> = [],

  // Page 0 stands for all that have no numbered cell.
  pages: List<[u32; page_size]> = [[unnumbered; page_size]],
  allowed_words: Int,

  paged_row_count: Int = 0,
  listed_rows: List<List<Cell>> = [],
}

pub fn Grid.new(last_column: u16, spare_words: Int = usual_spare_words) -> Grid {
  Grid { pages_per_row: Int(last_column) / page_size + 1, allowed_words: spare_words }
}

pub inline fn Grid.grow_to(edit self, rows: Int) {
  if rows > @paged_row_count { @add_rows(rows) }
}

fn Grid.add_rows(edit self, rows: Int) {
  words = rows * @pages_per_row + @pages.size * page_size
  if @listed_rows.is_empty() and words <= @allowed_words {
    @page_numbers.grow_to(rows * @pages_per_row, 0)
    @paged_row_count = rows
  } else {
    @listed_rows.grow_to(rows - @paged_row_count, [])
  }
}

pub fn Grid.row_count(self) -> Int { @paged_row_count + @listed_rows.size }

pub inline fn Grid.get(self, row: u32, column: u16) -> u32 {
  page_number = @page_numbers.get(@page_index(row, column)) else return @get_listed(row, column)
  @pages[page_number][column % page_size]
}

fn Grid.get_listed(self, row: u32, column: u16) -> u32 {
  cells = @listed_rows[row - @paged_row_count]
  cell = cells.get(place_in(cells, column)) else return unnumbered
  if cell.column == column { cell.number } else { unnumbered }
}

pub inline fn Grid.set(edit self, row: u32, column: u16, number: u32) {
  if row >= @paged_row_count { return @set_listed(row, column, number) }
  edit page_number = @page_numbers[@page_index(row, column)]
  if page_number == 0 {
    page_number = u32(@pages.size)
    @pages.push([unnumbered; page_size])
  }

  @pages[page_number][column % page_size] = number
  @allowed_words += page_size / 2
}

fn Grid.set_listed(edit self, row: u32, column: u16, number: u32) {
  edit cells = @listed_rows[row - @paged_row_count]
  at = place_in(cells, column)
  if cells.get(at)?.column == column {
    cells[at].number = number
  } else {
    cells.insert(at, Cell { column, number })
  }
}

fn place_in(cells: [Cell], column: u16) -> Int {
  cells.partition_point(cell => cell.column < column)
}

// Gives each numbered cell in a row a new number, from left to right. `renumber` gets its column
// and its old number.
pub inline fn Grid.replace_in_row(edit self, row: u32, renumber: fn(Int, u32) -> u32) {
  if row >= @paged_row_count {
    for edit cell in @listed_rows[row - @paged_row_count] {
      cell.number = renumber(cell.column, cell.number)
    }

    return
  }

  for index, page_number in @page_numbers.chunk(row, @pages_per_row) {
    if page_number == 0 { continue }
    edit page = @pages[page_number]
    each_bit(masks.bitmask_x32(offset => page[offset] != unnumbered), offset => {
      page[offset] = renumber(index * page_size + offset, page[offset])
    })
  }
}

inline fn Grid.page_index(self, row: u32, column: u16) -> Int {
  Int(row) * @pages_per_row + column / page_size
}

test "a grid holds what a Map would" (last_column: u16, cells: List<(Bool, u16)>) {
  var model = Map<(Int, Int), u32>()

  // No rows are paged, or the first is, or both are.
  paged_rows = each(0, 1, 2)
  var grid = Grid.new(last_column, paged_rows * (Int(last_column) / page_size + 1) + page_size)
  for rows in 1..=2 { grid.grow_to(rows) }
  expect grid.paged_row_count == paged_rows

  for number, (is_second, any_column) in cells {
    (row, column) = (u32(Int(is_second)), min(any_column, last_column))
    expect grid.get(row, column) == (model.get((row, column)) else unnumbered)

    grid.set(row, column, u32(number))
    model[(row, column)] = u32(number)
  }

  var listed = List<((Int, Int), u32)>()
  for row in 0..2 {
    grid.replace_in_row(u32(row), (column, number) => {
      listed.push(((row, column), number))
      number + 1
    })
  }

  expect listed == model.map((key, number) => (key, number)).sorted()
  for (row, column), number in model { expect grid.get(u32(row), u16(column)) == number + 1 }
}

// Returns a grid of 5,000 wide rows, which each have `count` cells.
fn wide_grid(count: Int) -> Grid {
  var grid = Grid.new(9999, 10_000)
  for row in 0..5000 {
    grid.grow_to(row + 1)
    for column in 0..count { grid.set(u32(row), u16(column), 7) }
  }

  grid
}

test "a large grid keeps its pages only if they're well used" {
  expect wide_grid(1).paged_row_count < 40
  expect wide_grid(30).paged_row_count == 5000
}
