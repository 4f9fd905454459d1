// A sum of cents for each of a run of years. Each takes only as many bytes as the largest needs,
// since floods in no order are added at random places, and a smaller table misses the cache less.
import ./span { Packing }

// How far ahead the place for an entry is fetched into the cache.
const prefetch_distance = 32

// Every sum is read and written as the word of eight bytes that starts with it.
pub type YearSums { pub readonly size: Size, width: Int where 1 <= it <= 8, bytes: List<u8> }

// Five bytes hold nearly 11 billion, in cents.
pub fn YearSums.new(size: Size, width: Int = 5) -> YearSums {
  require 1 <= width <= 8

  YearSums { size, width, bytes: List.filled(size * width + 8, u8(0)) }
}

pub inline fn YearSums.get(self, slot: Int) -> Int {
  require 0 <= slot < @size

  Int(@bytes.load_le64(slot * @width) & @most_possible())
}

// Adds each entry's cents to its slot, and returns how many were added. It only stops early at a
// sum that would be too large for an Int.
pub fn YearSums.add(edit self, entries: [u64], packing: Packing) -> Size {
  var done = @add_while_they_fit(entries, packing)
  while done < entries.size and @width < 8 {
    @widen()
    done += @add_while_they_fit(entries[done..], packing)
  }

  done
}

simd fn YearSums.add_while_they_fit(edit self, entries: [u64], packing: Packing) -> Size {
  (width, most) = (@width, @most_possible())
  edit bytes = @bytes[..]
  for entry in entries.first_items(prefetch_distance) { fetch(bytes, packing.slot(entry), width) }
  for i, entry in entries {
    if entries.get(i + prefetch_distance) is some(later) {
      fetch(bytes, packing.slot(later), width)
    }

    (at, cents) = (packing.slot(entry) * width, packing.cents(entry))
    word = bytes.load_le64(at)
    if cents > ~word & most { return i }
    bytes.store_le64(at, word + cents)
  }

  entries.size
}

// A word may cross into a second line of the cache. This is only a hint, so it needs no guards.
inline fn fetch(bytes: [u8], slot: Int, width: Int) {
  bytes.prefetch(slot *% width)
  bytes.prefetch(slot *% width +% 7)
}

fn YearSums.widen(edit self) {
  var wider = YearSums(@size, @width + 1)
  for slot in 0..@size { wider.bytes.store_le64(slot * wider.width, u64(@get(slot))) }
  self = wider
}

// No sum is larger than this.
pub inline fn YearSums.most_possible(self) -> u64 { u64.max_value() >> max(64 - 8 * @width, 1) }
