// A sum of cents for each of a run of years. Each takes only as many bytes as the largest needs,
// since floods in no order are added at random places, and a smaller table misses the cache less.
import ./span { Packing }

// How far ahead the place for an entry is fetched into the cache.
const prefetch_distance = 32

// Every sum is read and written as the word of eight bytes that starts with it. The last word just
// fits, so an entry for a later slot panics.
pub type YearSums { pub readonly size: Size, width: Int where 1 <= it <= 8, bytes: List<u8> }
  claim @bytes.size == @size * @width + 7

pub spec fn YearSums.sum_at(self, slot: Int) -> Int {
  claim result >= 0

  if 0 <= slot < @size { sum_in(@bytes, slot * @width, @width) } else { 0 }
}

spec fn sum_in(bytes: [u8], at: Int, width: Int) -> Int {
  claim result >= 0

  if 0 <= at <= bytes.size - 8 and 1 <= width <= 8 {
    Int(bytes.load_le64(at) & mask_for(width))
  } else {
    0
  }
}

// What some entries add to one slot.
pub spec fn added_to(slot: Int, entries: [u64], packing: Packing) -> Int {
  entries.sum(entry => if packing.slot(entry) == slot { Int(packing.cents(entry)) } else { 0 })
}

// Five bytes hold nearly 11 billion, in cents.
pub fn YearSums.new(size: Size, width: Int = 5) -> YearSums {
  require 1 <= width <= 8
  claim result.size == size and result.width == width
  claim every slot: Int { result.sum_at(slot) == 0 }

  YearSums { size, width, bytes: List.filled(size * width + 7, u8(0)) }
}

pub inline fn YearSums.get(self, slot: Int) -> Int {
  require 0 <= slot < @size
  claim result == @sum_at(slot)

  Int(@bytes.load_le64(slot * @width) & @most_possible())
}

// Adds each entry's cents to its slot, and returns how many were added. It only stops early at a
// sum that would be too large for an Int.
pub fn YearSums.add(edit self, entries: [u64], packing: Packing) -> Size {
  claim @size == old @size and result <= entries.size
  claim every slot: Int {
    @sum_at(slot) == (old self).sum_at(slot) + added_to(slot, entries[..result], packing)
  }

  var done = @add_while_they_fit(entries, packing)
  while done < entries.size and @width < 8 {
    @widen()
    done += @add_while_they_fit(entries[done..], packing)
  }

  done
}

simd fn YearSums.add_while_they_fit(edit self, entries: [u64], packing: Packing) -> Size {
  claim @size == old @size and result <= entries.size
  claim every slot: Int {
    @sum_at(slot) == (old self).sum_at(slot) + added_to(slot, entries[..result], packing)
  }

  (width, most) = (@width, @most_possible())
  spec size = @size
  edit bytes = @bytes[..]
  for entry in entries.first_items(prefetch_distance) { fetch(bytes, packing.slot(entry), width) }
  for i, entry in entries {
    // Each slot has gained just the entries that are for it.
    invariant every slot in 0..size {
      sum_in(bytes, slot * width, width)
        == (old self).sum_at(slot) + added_to(slot, entries[..i], packing)
    }

    if entries.get(i + prefetch_distance) is some(later) {
      fetch(bytes, packing.slot(later), width)
    }

    (at, cents) = (packing.slot(entry) * width, packing.cents(entry))
    word = bytes.load_le64(at)
    if cents > ~word & most { return i }
    prove packing.slot(entry) < size
    spec before = bytes
    bytes.store_le64(at, word + cents)
    proof one_sum_grows(before, bytes, packing.slot(entry), width, cents, size)
  }

  entries.size
}

// A word may cross into a second line of the cache. This is only a hint, so it needs no guards.
inline fn fetch(bytes: [u8], slot: Int, width: Int) {
  bytes.prefetch(slot *% width)
  bytes.prefetch(slot *% width +% 7)
}

fn YearSums.widen(edit self) {
  claim @size == old @size and every slot: Int { @sum_at(slot) == (old self).sum_at(slot) }

  var wider = YearSums(@size, @width + 1)
  for slot in 0..@size {
    invariant wider.size == @size and wider.width == @width + 1
    invariant wider.bytes.size == @size * wider.width + 7
    invariant every done in 0..slot {
      sum_in(wider.bytes, done * wider.width, wider.width) == @sum_at(done)
    }

    spec before = wider.bytes
    wider.bytes.store_le64(slot * wider.width, u64(@get(slot)))
    prove every done in 0..slot {
      sum_in(wider.bytes, done * wider.width, wider.width)
        == sum_in(before, done * wider.width, wider.width)
    } by {
      slots_are_apart(done, slot, wider.width)
      sum_has_own_bytes(before, wider.bytes, done * wider.width, wider.width)
    }

    prove sum_in(wider.bytes, slot * wider.width, wider.width) == @sum_at(slot) by { cases @width }
  }

  self = wider
}

// No sum is larger than this.
pub inline fn YearSums.most_possible(self) -> u64 { mask_for(@width) }

inline fn mask_for(width: Int) -> u64 {
  require 1 <= width <= 8

  u64.max_value() >> max(64 - 8 * width, 1)
}

proof fn one_sum_grows(before: [u8], after: [u8], slot: Int, width: Int, cents: u64, size: Int) {
  spec at = slot * width

  require 0 <= slot < size, 1 <= width <= 8, 0 <= at <= before.size - 8
  require before.size == size * width + 7, after.size == before.size
  require cents <= ~before.load_le64(at) & mask_for(width)
  require after.load_le64(at) == before.load_le64(at) + cents
  require every i in 0..before.size { at <= i < at + 8 or after[i] == before[i] }

  claim every other in 0..size {
    sum_in(after, other * width, width)
      == sum_in(before, other * width, width) + if other == slot { Int(cents) } else { 0 }
  }

  loaded_word_has_bytes(before, at)
  loaded_word_has_bytes(after, at)
  no_carry(before.load_le64(at), after.load_le64(at), cents, width)

  prove every other in 0..size {
    if other != slot {
      sum_in(after, other * width, width) == sum_in(before, other * width, width)
    }
  } by {
    sum_has_own_bytes(before, after, other * width, width)
  }
}

proof fn no_carry(before: u64, after: u64, cents: u64, width: Int) {
  require 1 <= width <= 8, cents <= ~before & mask_for(width), after == before + cents
  claim after & mask_for(width) == (before & mask_for(width)) + cents
  claim every k in 0..8 { k < width or byte_of(after, k) == byte_of(before, k) }
}

proof fn slots_are_apart(low: Int, high: Int, width: Int) {
  require 1 <= width <= 8
  claim if 0 <= low < high { 0 <= low * width and low * width + width <= high * width }
}

// A sum depends only on its own bytes, and not on the rest of its word.
proof fn sum_has_own_bytes(a: [u8], b: [u8], at: Int, width: Int) {
  require 1 <= width <= 8, 0 <= at <= a.size - 8, a.size == b.size
  require every i in at..at + width { a[i] == b[i] }
  claim sum_in(a, at, width) == sum_in(b, at, width)
}
