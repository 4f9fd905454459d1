// Reads the years and losses of eight rows at a time, one row in each lane.
//
// A year is read as the word of eight bytes that starts with it, and a loss as the two words that
// end with it. Later bytes are higher in a word. Lanes that hold bad text may wrap, but `Checks`
// notes them, and then nothing that was read is used.
import cpu/simd
import cpu/simd512
import ./catalog { Year }
import ./digit_words { Words, zero_digits }

// The most text that's read at once. It stays in a core's first cache with what's made from it.
pub const window_size = 1 << 14

// Words and vectors reach outside the rows, so a text has a margin before them and room after.
pub const margin = 64
pub const text_size = margin + window_size + 128

const ones: u64 = 0xffff_ffff_ffff_ffff

// What a point becomes when digits become their values.
const point: u64 = 0x1e

// A position in the text, counted from the end of its margin.
pub type Offset = u16 where it <= window_size + 65

// What every row should be like. A row that `needs_cell_between` has one between its two numbers.
pub data Shape {
  after_year: u8,
  before_loss: u8,
  after_loss_size: Int where 1 <= it <= 2,
  needs_cell_between: Bool,
  year_count: Year,
}

// Each of `loss_ends` is past the separator that follows a loss.
pub data Rows { text: [u8], year_starts: [Offset], loss_ends: [Offset], shape: Shape }

// The year's word, and the words with the first and the last of the loss's digits.
type Cells { year: Words, leading: Words, trailing: Words }

// The worst that each lane has seen. A year's `spare_bits` are those of its word that it doesn't
// take. `bits_between` run from its end to the start of the loss.
type Checks {
  largest_digit: [u8; 64] = [0; 64],
  largest_year_index: Words = [0; 8],
  fewest_spare_bits: Words = [ones; 8],
  fewest_bits_between: Words = [ones; 8],
  faults: Words = [0; 8],
}

// Both of these return false unless they could read every row. There have to be at least eight.
pub simd fn Rows.read_two_decimals(self, edit years: [Int], edit cents: [Int]) -> Bool {
  @read(true, edit years, edit cents)
}

pub simd fn Rows.read_any_decimals(self, edit years: [Int], edit cents: [Int]) -> Bool {
  @read(false, edit years, edit cents)
}

inline fn Rows.read(self, has_two_decimals: Bool, edit years: [Int], edit cents: [Int]) -> Bool {
  require @text.size == text_size, years.size >= 8, cents.size == years.size
  require @year_starts.size == years.size, @loss_ends.size == years.size

  simd512.enable()
  simd.enable_gathers()
  var checks = Checks {}, next = @gather(0)
  for step in 0..years.size by 8 {
    // The last step reads some rows again, if there aren't eight left. Gathering is slow, so it's
    // started a step ahead.
    first = min(step, years.size - 8)
    var cells = copy next
    next = @gather(min(step + 8, years.size - 8))

    spare_bits = cells.trim_year(@shape.after_year)
    loss_bits = cells.trim_loss(@shape.before_loss, edit checks)
    if not has_two_decimals { cells.pad_decimals(loss_bits, edit checks) }
    cells.drop_point(has_two_decimals, edit checks)
    for k in 0..8 {
      span = u64(@loss_ends[first + k]) -% u64(@year_starts[first + k])
      between = span *% 8 +% spare_bits[k] -% loss_bits[k]
      checks.fewest_bits_between[k] = min(checks.fewest_bits_between[k], between)
      checks.fewest_spare_bits[k] = min(checks.fewest_spare_bits[k], spare_bits[k])
    }

    year = value_of(cells.year, edit checks)
    leading = value_of(cells.leading, edit checks)
    trailing = value_of(cells.trailing, edit checks)
    for k in 0..8 {
      checks.largest_year_index[k] = max(checks.largest_year_index[k], year[k] -% 1)
    }

    for k in 0..8 { years[first + k] = Int.wrap(year[k]) }
    for k in 0..8 {
      cents[first + k] = Int.wrap(u64(u32.wrap(leading[k])) * 10_000_000 +% trailing[k])
    }
  }

  // `between` also counts the year's whole word, and what follows the loss.
  least_between = if @shape.needs_cell_between { 64 + 8 * (2 + @shape.after_loss_size) } else { 0 }
  var is_valid = true, has_full_year = false
  for k in 0..64 { is_valid &= checks.largest_digit[k] <= 9 }
  for k in 0..8 {
    is_valid &= (checks.faults[k] == 0) & (checks.largest_year_index[k] < u64(@shape.year_count))
    is_valid &= checks.fewest_bits_between[k] >= u64(least_between)
    has_full_year |= checks.fewest_spare_bits[k] == 0
  }

  is_valid and (not has_full_year or @do_full_years_end())
}

// A year that fills its word doesn't show what follows it.
fn Rows.do_full_years_end(self) -> Bool {
  var do_all_end = true
  for start in @year_starts {
    not_digits = ((@text.load_le64(margin + start) ^ zero_digits) & 0xf0f0_f0f0_f0f0_f0f0) != 0
    do_all_end &= not_digits | (@text[margin + start + 8] == @shape.after_year)
  }

  do_all_end
}

inline fn Rows.gather(self, first: Int) -> Cells {
  year_text = @text[margin..]
  loss_text = @text[margin - 16 - @shape.after_loss_size..]
  var cells = Cells { year: [0; 8], leading: [0; 8], trailing: [0; 8] }
  for k in 0..8 { cells.year[k] = year_text.load_le64(@year_starts[first + k]) }
  for k in 0..8 {
    cells.leading[k] = loss_text.load_le64(@loss_ends[first + k])
  }

  for k in 0..8 {
    cells.trailing[k] = loss_text.load_le64(@loss_ends[first + k] + 8)
  }

  cells
}

// Leaves just the year's digits, as values at the top of its word, and returns its spare bits.
inline fn Cells.trim_year(edit self, separator: u8) -> Words {
  separators = marks(@year, separator)
  var spare_bits = [u64(0); 8]
  for k in 0..8 {
    spare_bits[k] = u64(((separators[k] -% 1) & ~separators[k]).leading_zeros())
    @year[k] = shift_up(@year[k] ^ zero_digits, spare_bits[k])
  }

  spare_bits
}

// Leaves just the loss's digits, as values, and its point. Returns how many bits they take.
inline fn Cells.trim_loss(edit self, separator: u8, edit checks: Checks) -> Words {
  (in_leading, in_trailing) = (marks(@leading, separator), marks(@trailing, separator))
  var bits = [u64(0); 8]
  for k in 0..8 {
    trailing_bits = u64(in_trailing[k].leading_zeros())
    leading_bits = if in_trailing[k] == 0 { u64(in_leading[k].leading_zeros()) } else { 0 }
    @trailing[k] = (@trailing[k] ^ zero_digits) & ~shift_down(ones, trailing_bits)
    @leading[k] = (@leading[k] ^ zero_digits) & ~shift_down(ones, leading_bits)
    bits[k] = leading_bits + trailing_bits

    // If neither word has the separator, the loss is too long.
    checks.faults[k] |= leading_bits & 64
  }

  bits
}

// Adds zeros to a loss that has no decimals or one, as if it had two. It's a fault if that pushes
// out a digit, or if the loss is empty.
inline fn Cells.pad_decimals(edit self, loss_bits: Words, edit checks: Checks) {
  for k in 0..8 {
    has_two = @trailing[k] & (0xff << 40) == point << 40
    has_one = @trailing[k] & (0xff << 48) == point << 48
    padding: u64 = if has_two { 0 } else if has_one { 8 } else { 24 }
    checks.faults[k] |= shift_up(@leading[k], 64 - padding) | u64(loss_bits[k] == 0)
    @leading[k] = shift_down(@leading[k], padding) | shift_up(@trailing[k], 64 - padding)
    @trailing[k] = shift_down(@trailing[k], padding)
  }
}

// Takes out the byte before the two decimals, which leaves seven digits in the trailing word.
inline fn Cells.drop_point(edit self, must_be_point: Bool, edit checks: Checks) {
  for k in 0..8 {
    word = @trailing[k]
    if must_be_point { checks.faults[k] |= (word ^ (point << 40)) & (0xff << 40) }
    @trailing[k] = (word & 0xffff_0000_0000_0000) | ((word <<% 8) & 0xffff_ffff_ffff)
  }
}

// Joins each word's digits in twos, fours and then an eight.
inline fn value_of(digits: Words, edit checks: Checks) -> Words {
  bytes = bytes_of(digits)
  for k in 0..64 {
    checks.largest_digit[k] = max(checks.largest_digit[k], bytes[k])
  }

  var twos = [i16(0); 32], fours = [i32(0); 16], eights = [u64(0); 8]
  for k in 0..32 {
    twos[k] = i16((bytes.load_le16(2 * k) *% (1 + (10 << 8))) >> 8)
  }

  for k in 0..16 { fours[k] = i32(twos[2 * k]) * 100 + i32(twos[2 * k + 1]) }
  for k in 0..8 {
    eights[k] = u64(u32(fours[2 * k])) * 10_000 + u64(u32(fours[2 * k + 1]))
  }

  eights
}

// Each byte becomes 0xff if it's `wanted`, and otherwise 0.
inline fn marks(words: Words, wanted: u8) -> Words {
  var bytes = bytes_of(words), marked = [u64(0); 8]
  for k in 0..64 {
    bytes[k] = if bytes[k] == wanted { 0xff } else { 0 }
  }

  for k in 0..8 { marked[k] = bytes.load_le64(8 * k) }
  marked
}

inline fn bytes_of(words: Words) -> [u8; 64] {
  var bytes = [u8(0); 64]
  for k in 0..8 { bytes.store_le64(8 * k, words[k]) }
  bytes
}

inline fn shift_up(word: u64, bits: u64) -> u64 {
  if bits < 64 { word <<% Int(bits) } else { 0 }
}

inline fn shift_down(word: u64, bits: u64) -> u64 {
  if bits < 64 { word >> Int(bits) } else { 0 }
}
