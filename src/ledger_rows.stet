// Writes the ledger's rows as text. Vector code spells out each column, with its numbers padded on
// the left, and the rows are then put together from the last byte to the first, so that each cell
// writes over the padding of the one after it.
import cpu/simd512
import ./digit_words { Words, zero_digits }
import ./money { Amount }

const rows_per_run = 128

// Larger numbers don't fit in the words of a Column, and are written plainly.
const year_limit = 100_000_000
const cents_limit = 100_000_000_000_000

// A year and three amounts below those limits, each with its separator.
const longest_usual_row = 9 + 3 * 16

// Rows with losses of about a billion take a little less, so the text seldom has to grow.
const reserved_per_row = 48

// Each cell is the last `sizes` bytes of its two words, and ends with its separator.
type Column {
  leading: [u64; rows_per_run] = [0; rows_per_run],
  trailing: [u64; rows_per_run] = [0; rows_per_run],
  sizes: [Int; rows_per_run] = [0; rows_per_run],
}

// Some years' amounts in cents, with a list for each column.
pub data Entries { losses: List<Int>, recovered: List<Int>, retained: List<Int> }

pub fn Entries.has_size(self, size: Int) -> Bool {
  @losses.size == size and @recovered.size == size and @retained.size == size
}

pub spec fn Entries.add_up(self) -> Bool {
  every row in 0..@losses.size { @adds_up(row) }
}

pub spec fn Entries.adds_up(self, row: Int) -> Bool {
  @recovered.get(row) is some(recovered)
    and @retained.get(row) is some(retained)
    and recovered >= 0
    and retained >= 0
    and @losses.get(row) == recovered + retained
}

// A row that's written plainly. Any row that doesn't add up is sent this way, and panics.
data Entry { loss: Amount, recovered: Amount, retained: Amount } where recovered + retained == loss

// Returns a row for each entry, from `first_year` on.
pub fn rows_of(first_year: Int, entries: Entries) -> List<u8> {
  proved require entries.add_up()

  checked_rows_of(first_year, entries)
}

simd fn checked_rows_of(first_year: Int, entries: Entries) -> List<u8> {
  require first_year > 0, entries.has_size(entries.losses.size)

  simd512.enable()
  var text = List<u8>(), run = [u8(0); 16 + rows_per_run * longest_usual_row]
  var year = Column {}, loss = Column {}, recovered = Column {}, retained = Column {}
  size = entries.losses.size
  text.reserve(size * reserved_per_row)

  for start in 0..size by rows_per_run {
    end = min(start + rows_per_run, size)
    run_losses = entries.losses[start..end]
    (run_recoveries, run_retained) = (entries.recovered[start..end], entries.retained[start..end])
    var is_usual = end - start == rows_per_run and first_year <= year_limit - end
    for i, cents in run_losses {
      is_usual &= (0 <= run_recoveries[i]) & (run_recoveries[i] <= cents) & (cents < cents_limit)
      is_usual &= run_retained[i] == cents -% run_recoveries[i]
    }

    if not is_usual {
      text.extend(plain_rows_of(first_year, entries, start, end))
      continue
    }

    year.spell_years(first_year + start)
    loss.spell_amounts(run_losses, ',')
    recovered.spell_amounts(run_recoveries, ',')
    retained.spell_amounts(run_retained, '\n')

    var at = run.size
    for i in reverse 0..rows_per_run {
      retained.put(i, edit run, edit at)
      recovered.put(i, edit run, edit at)
      loss.put(i, edit run, edit at)
      year.put(i, edit run, edit at)
    }

    text.extend(run[at..])
  }

  text
}

fn plain_rows_of(first_year: Int, entries: Entries, start: Int, end: Int) -> List<u8> {
  var text = ""
  for row in start..end {
    entry = Entry {
      loss: Amount.units(entries.losses[row]),
      recovered: Amount.units(entries.recovered[row]),
      retained: Amount.units(entries.retained[row]),
    }

    text.add("{first_year + row},{entry.loss},{entry.recovered},{entry.retained}\n")
  }

  text.into_bytes()
}

inline fn Column.put(self, row: Int, edit run: [u8], edit at: Int) {
  edit cell = run[at - 16..at]
  cell.store_le64(0, @leading[row])
  cell.store_le64(8, @trailing[row])
  at -= @sizes[row]
}

simd fn Column.spell_years(edit self, first_year: Int) {
  require 0 < first_year <= year_limit - rows_per_run

  simd512.enable()
  for first in 0..rows_per_run by 8 {
    var years = [u64(0); 8]
    for k in 0..8 { years[k] = u64(first_year + first + k) }
    digits = digits_of(years)
    for k in 0..8 { @leading[first + k] = (digits[k] | zero_digits) <<% 56 }
    for k in 0..8 {
      @trailing[first + k] = ((digits[k] | zero_digits) >> 8) | (u64(',') << 56)
    }

    for k in 0..8 { @sizes[first + k] = 9 - zero_count(digits[k]) }
  }
}

// The leading word has eight digits. The trailing one has four more, the point, two decimals and
// the separator.
simd fn Column.spell_amounts(edit self, amounts: [Int], separator: u8) {
  require amounts.size <= rows_per_run

  simd512.enable()
  for i, cents in amounts {
    @leading[i] = u64(cents) / 1_000_000
    @trailing[i] = u64(cents) % 1_000_000
  }

  characters = 0x0030_302e_3030_3030 | (u64(separator) << 56)
  for first in 0..amounts.size - 7 by 8 {
    var high = [u64(0); 8], low = [u64(0); 8]
    for k in 0..8 {
      (high[k], low[k]) = (@leading[first + k], @trailing[first + k])
    }

    (high, low) = (digits_of(high), digits_of(low))
    for k in 0..8 { @leading[first + k] = high[k] | zero_digits }
    for k in 0..8 {
      @trailing[first + k] = ((low[k] >> 16) & 0xffff_ffff) | ((low[k] >> 48) << 40) | characters
    }

    // The digit before the point stays, even if it's 0.
    for k in 0..8 {
      more_zeros = if high[k] == 0 { min(zero_count(low[k] >> 16), 3) } else { 0 }
      @sizes[first + k] = 16 - zero_count(high[k]) - more_zeros
    }
  }
}

// Returns how many zeros the digits start with.
inline fn zero_count(digits: u64) -> Int { digits.trailing_zeros() >> 3 }

// Splits numbers of up to eight digits into fours, twos and then ones, dividing by multiplying.
// Each word has the first digit's value in its lowest byte.
inline fn digits_of(numbers: Words) -> Words {
  var fours = [u8(0); 64], highs = [u8(0); 64], lows = [u8(0); 64]
  for k in 0..8 {
    high = (u64(u32.wrap(numbers[k])) * 109_951_163) >> 40
    fours.store_le64(8 * k, high | ((numbers[k] -% high * 10_000) <<% 32))
  }

  for k in 0..32 {
    highs.store_le16(2 * k, u16((u32(fours.load_le16(2 * k)) * 5243) >> 16) >> 3)
  }

  for k in 0..32 {
    lows.store_le16(2 * k, fours.load_le16(2 * k) -% highs.load_le16(2 * k) *% 100)
  }

  var twos = [u8(0); 64], ones = [u8(0); 64], words = [u64(0); 8]
  for k in 0..16 {
    twos.store_le32(4 * k, highs.load_le32(4 * k) | (lows.load_le32(4 * k) <<% 16))
  }

  for k in 0..32 {
    two = twos.load_le16(2 * k)
    ones.store_le16(2 * k, (two <<% 8) -% u16((u32(two) * 6554) >> 16) *% ((10 << 8) - 1))
  }

  for k in 0..8 { words[k] = ones.load_le64(8 * k) }
  words
}
