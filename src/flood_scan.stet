// Reads floods that vector_scan.stet doesn't, such as those with quoted cells. It takes only the
// usual spellings, such as `12,3400.5`, and gives up on anything else, so that the CSV library can
// read it or say what's wrong.
import ./catalog { Flood, Year }
import ./digit_words { zero_digits }
import ./money { Amount }

pub type Column = year | loss | ignored

// Numbers are read as two words, which may reach this far past a number's start.
const lookahead = 16

const ends_bare_cell = ascii_set(",\r\n\"")
const ends_quoted_cell = ascii_set("\r\n\"")
const powers_of_ten = [1, 10, 100, 1000, 10_000, 100_000, 1_000_000, 10_000_000, 100_000_000]

// If it returns floods, each came from exactly one line. `columns` has one year and one loss.
// `rows` is left as it was.
pub fn scan(edit rows: List<u8>, columns: [Column], year_count: Year) -> List<Flood>? {
  size = rows.size
  rows.grow_by(lookahead, 0)
  floods = scan_padded(rows, size, columns, year_count)
  rows.truncate(size)
  floods
}

simd fn scan_padded(text: [u8], size: Size, columns: [Column], year_count: Year) -> List<Flood>? {
  require text.size == size + lookahead

  var floods = List<Flood>(), at = 0
  while at < size {
    var year = 0, cents = 0
    for i, column in columns {
      if i > 0 {
        if text[at] != ',' { return none }
        at += 1
      }

      match column {
        :year => year = try read_digits(text, edit at)
        :loss => cents = try read_cents(text, edit at)
        :ignored => at = try end_of_cell(text[..size], at)
      }
    }

    if text[at] == '\r' { at += 1 }
    if text[at] != '\n' or year < 1 or year > year_count { return none }
    at += 1
    floods.push(Flood { year, loss: Amount.units(cents) })
  }

  floods
}

// A third decimal is left unread, so the caller finds no separator after the number.
inline fn read_cents(text: [u8], edit at: Int) -> Int? {
  whole = try read_digits(text, edit at)
  if text[at] != '.' { return whole * 100 }

  tenths = try text[at + 1].to_digit(10)
  at += 2
  hundredths = text[at].to_digit(10) else return whole * 100 + tenths * 10
  at += 1
  whole * 100 + tenths * 10 + hundredths
}

// Reads 1 to 16 digits. Lengths are hard to predict, so it doesn't branch on them.
inline fn read_digits(text: [u8], edit at: Int) -> Int? {
  (first, second) = (digit_word(text, at), digit_word(text, at + 8))
  first_count = digit_count(first)
  second_count = digit_count(second) * (first_count >> 3)
  if first_count == 0 { return none }
  at += first_count + second_count
  value_of(first, first_count) * powers_of_ten[second_count] + value_of(second, second_count)
}

// Returns eight bytes, in which each digit has become its value and anything else is 10 or more.
inline fn digit_word(text: [u8], at: Int) -> u64 { text.load_le64(at) ^ zero_digits }

// Adding 0x76 sets the top bit of a byte that's 10 or more. A carry only spoils later bytes.
inline fn digit_count(word: u64) -> Int {
  (((word +% 0x7676_7676_7676_7676) | word) & 0x8080_8080_8080_8080).trailing_zeros() >> 3
}

// Shifts out all but the first `count` digits, and joins them in twos, fours and then an eight.
inline fn value_of(word: u64, count: Int) -> Int {
  require 0 <= count <= 8

  half_shift = 32 - 4 * count  // One shift can't be by all 64 bits.
  ones = (word <<% half_shift) <<% half_shift
  twos = ((ones *% (1 + (10 << 8))) >> 8) & 0x00ff_00ff_00ff_00ff
  fours = ((twos *% (1 + (100 << 16))) >> 16) & 0x0000_ffff_0000_ffff
  Int((fours *% (1 + (10_000 << 32))) >> 32)
}

inline fn end_of_cell(text: [u8], at: Int) -> Int? {
  if try text.get(at) != '"' { return at + try text[at..].find_in(ends_bare_cell) }

  end = at + 1 + try text[at + 1..].find_in(ends_quoted_cell)
  if text[end] == '"' { end + 1 } else { none }
}
