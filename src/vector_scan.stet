// The fastest path for reading floods, eight rows at a time. It takes rows with no quotes, a year
// of up to 8 digits and a loss of up to 15 characters, and gives up on anything else.
//
// One pass finds where the rows start, and then cell_words.stet reads their numbers.
import masks
import cpu/simd512
import ./catalog { Year }
import ./cell_words { Offset, Shape, margin, text_size, window_size }
import ./flood_scan { Column }

// Every byte could be a separator, and a few more starts are written than are found.
const max_starts = window_size + 80

// After a scan, `years` and `cents` start with an item for each flood.
//
// `has_two_decimals` is true until a loss is found that doesn't. Other losses take longer to read.
pub type Scanner {
  pub readonly years: List<Int> = [],
  pub readonly cents: List<Int> = [],
  column_count: Size,
  year_column: Size,
  loss_column: Size,
  year_count: Year,
  has_two_decimals: Bool = true,
  starts: List<Offset>,
  year_starts: List<Offset> = [],
  loss_ends: List<Offset> = [],
}

// The first pass lists where a row starts, and what follows each `listed` byte. It only counts the
// `counted` ones. 64 bytes should seldom have more than `usual_count` starts.
type Search { listed: u8, counted: u8, usual_count: Int where 0 <= it <= 8 }

// What the first pass found.
type Census { starts: Int = 0, counted: Int = 0, returns: Int = 0, has_quote: Bool = false }

// `columns` has one year and one loss.
pub fn Scanner.new(columns: [Column], year_count: Year) -> Scanner {
  Scanner {
    column_count: columns.size,
    year_column: columns.find(:year) else panic("there's no year"),
    loss_column: columns.find(:loss) else panic("there's no loss"),
    year_count,
    starts: List.filled(max_starts, Offset(0)),
  }
}

// Reads the `size` bytes after the text's margin, and returns the number of floods. Each came from
// exactly one line.
pub fn Scanner.scan(edit self, text: [u8], size: Size) -> Size? {
  require text.size == text_size, size <= window_size
  require text[margin - 1] == '\n', text[margin + size - 1] == '\n'

  is_crlf = text[margin + size - 2] == '\r'
  last_column = @column_count - 1

  // With these columns, each row starts with its year and ends with its loss.
  is_at_edges = @year_column == 0 and @loss_column == last_column and @column_count <= 3
  found = if is_at_edges {
    @find_rows(text, size, is_crlf)
  } else {
    @find_cells(text, size, is_crlf)
  }

  count = try found
  if count < 8 { return none }

  line_end: u8 = if is_crlf { '\r' } else { '\n' }
  shape = Shape {
    after_year: if @year_column == last_column { line_end } else { ',' },
    before_loss: if @loss_column == 0 { '\n' } else { ',' },
    after_loss_size: 1 + Int(is_crlf and @loss_column == last_column),
    needs_cell_between: is_at_edges and @column_count == 3,
    year_count: @year_count,
  }

  @years.grow_to(count, 0)
  @cents.grow_to(count, 0)
  year_starts = if is_at_edges { @starts[..count] } else { @year_starts[..count] }
  loss_ends = if is_at_edges { @starts[1..count + 1] } else { @loss_ends[..count] }
  rows = cell_words.Rows { text, year_starts, loss_ends, shape }
  if @has_two_decimals and rows.read_two_decimals(edit @years[..count], edit @cents[..count]) {
    return count
  }

  if not rows.read_any_decimals(edit @years[..count], edit @cents[..count]) { return none }
  @has_two_decimals = false
  count
}

// Fills `starts` with where each row starts. It only counts the commas in all. That's enough, as
// reading a row's numbers shows that it doesn't have too few.
simd fn Scanner.find_rows(edit self, text: [u8], size: Size, is_crlf: Bool) -> Size? {
  require text.size == text_size, size <= window_size

  // Rows of three cells are longer, so fewer start in 64 bytes. There are two calls so that each is
  // inlined with a constant `usual_count`, and the loop over it can be unrolled.
  census = if @column_count == 3 {
    find_starts(text, size, edit @starts, Search { listed: '\n', counted: ',', usual_count: 3 })
  } else {
    find_starts(text, size, edit @starts, Search { listed: '\n', counted: ',', usual_count: 5 })
  }

  count = census.starts
  if census.counted != count * (@column_count - 1) { return none }
  if not census.is_plain(count, is_crlf) { return none }
  if is_crlf and @starts[1..count + 1].any(end => text[margin + end - 2] != '\r') { return none }
  count
}

// Fills `starts` with where each cell starts, and picks out the years and the losses.
simd fn Scanner.find_cells(edit self, text: [u8], size: Size, is_crlf: Bool) -> Size? {
  require text.size == text_size, size <= window_size

  search = Search { listed: ',', counted: '\n', usual_count: 8 }
  census = find_starts(text, size, edit @starts, search)
  count = census.counted
  if census.starts != count * @column_count or not census.is_plain(count, is_crlf) { return none }

  @year_starts.grow_to(count, 0)
  @loss_ends.grow_to(count, 0)
  for row in 0..count {
    first = row * @column_count
    end = margin + @starts[first + @column_count]
    if text[end - 1] != '\n' or (is_crlf and text[end - 2] != '\r') { return none }
    @year_starts[row] = @starts[first + @year_column]
    @loss_ends[row] = @starts[first + @loss_column + 1]
  }

  count
}

fn Census.is_plain(self, row_count: Int, is_crlf: Bool) -> Bool {
  not @has_quote and @returns == row_count * Int(is_crlf)
}

// `starts[0]` stays 0, and isn't counted.
inline fn find_starts(text: [u8], size: Size, edit starts: [Offset], search: Search) -> Census {
  require text.size == text_size, size <= window_size, starts.size == max_starts

  simd512.enable()
  var census = Census {}
  all = u64.max_value()
  for block in 0..size >> 6 {
    text.prefetch(block * 64 + 1024)
    census.add_block(text, block * 64, all, edit starts, search)
  }

  census.add_block(text, size & ~63, ~(all <<% (size & 63)), edit starts, search)
  census
}

// Looks at those of the 64 bytes from `at` that have their bit set in `wanted`.
inline fn Census.add_block(
  edit self,
  text: [u8],
  at: Int,
  wanted: u64,
  edit starts: [Offset],
  search: Search,
) {
  block = text[margin + at..margin + at + 64]
  line_feeds = masks.bitmask_x64(k => block[k] == '\n')
  @counted += (masks.bitmask_x64(k => block[k] == search.counted) & wanted).count_ones()
  if masks.bitmask_x64(k => block[k] <= '"') != line_feeds {
    @returns += (masks.bitmask_x64(k => block[k] == '\r') & wanted).count_ones()
    if masks.bitmask_x64(k => block[k] == '"') & wanted != 0 { @has_quote = true }
  }

  var ends = (line_feeds | masks.bitmask_x64(k => block[k] == search.listed)) & wanted
  count = ends.count_ones()

  // Writing a few too many costs less than a branch that can't be predicted.
  for k in 0..search.usual_count {
    starts[@starts + 1 + k] = Offset(at + 1 + masks.first_set_bit(ends))
    ends = masks.clear_first_set_bit(ends)
  }

  var k = search.usual_count
  while ends != 0 {
    starts[@starts + 1 + k] = Offset(at + 1 + masks.first_set_bit(ends))
    ends = masks.clear_first_set_bit(ends)
    k += 1
  }

  @starts += count
}
