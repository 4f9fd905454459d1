// A sum of cents for each of a run of years. Each takes only as many bytes as the largest needs,
// since floods in no order are added at random places, and a smaller table misses the cache less.

// Every sum is read and written as the word of eight bytes that starts with it.
pub type YearSums { pub readonly size: Size, width: Int where 1 <= it <= 8, bytes: List<u8> }

pub fn YearSums.new(size: Size, width: Int = 4) -> YearSums {
  require 1 <= width <= 8

  YearSums { size, width, bytes: List.filled(size * width + 8, u8(0)) }
}

pub inline fn YearSums.get(self, slot: Int) -> Int {
  require 0 <= slot < @size

  Int(@bytes.load_le64(slot * @width) & @most_possible())
}

// Returns false, and adds nothing, if the sum wouldn't fit in the present width.
pub inline fn YearSums.try_add(edit self, slot: Int, cents: u64) -> Bool {
  word = @bytes.load_le64(slot * @width)
  if cents > ~word & @most_possible() { return false }
  @bytes.store_le64(slot * @width, word +% cents)
  true
}

// Returns false, and adds nothing, if the sum would be too large for an Int.
pub fn YearSums.add(edit self, slot: Int, cents: u64) -> Bool {
  while not @try_add(slot, cents) {
    if @width == 8 { return false }
    var wider = YearSums(@size, @width + 1)
    for i in 0..@size { wider.bytes.store_le64(i * wider.width, u64(@get(i))) }
    self = wider
  }

  true
}

pub inline fn YearSums.prefetch(self, slot: Int) { @bytes.prefetch(slot *% @width) }

// No sum is larger than this.
pub inline fn YearSums.most_possible(self) -> u64 { u64.max_value() >> max(64 - 8 * @width, 1) }
