// Where one core gathers entries for the spans, until there are enough to be worth a span's lock.
import ./catalog { Flood, Year }
import ./queries { Query, loss_in }
import ./span { Packing }

// There are enough spans that two cores seldom want the same one.
pub const span_bits = 5
pub const max_spans = 1 << span_bits

// A span's small floods go in the outbox with its number, and its covered ones `max_spans` later.
pub const max_outboxes = 2 * max_spans

// An outbox is emptied once it has this many entries, which is looked at after each run of floods.
pub const entries_per_delivery = 2048
pub const floods_per_run = 1024

// The extra line keeps the outboxes from starting in the same set of the cache.
const outbox_size = entries_per_delivery + floods_per_run + 8

// Each outbox has its part of `entries`, which is filled from its start up to its end.
pub type Outboxes {
  pub readonly packing: Packing,
  pub readonly span_count: Int where 1 <= it <= max_spans,
  entries: List<u64>,
  starts: [u32; max_outboxes],
  ends: [u32; max_outboxes],
}
  claim @entries.size == 2 * @span_count * outbox_size
  claim every outbox in 0..max_outboxes { @starts[outbox] == start_of(outbox, @span_count) }
  claim every outbox in 0..max_outboxes {
    0
      <= Int(@ends[outbox]) - @starts[outbox]
      <= if outbox % max_spans < @span_count { outbox_size } else { 0 }
  }

spec fn start_of(outbox: Int, span_count: Int) -> Int {
  span = outbox % max_spans
  if span >= span_count {
    0
  } else {
    (if outbox < max_spans { span } else { span_count + span }) * outbox_size
  }
}

pub spec fn Outboxes.contents(self, outbox: Int) -> [u64] {
  if 0 <= outbox < max_outboxes { @entries[@starts[outbox]..@ends[outbox]] } else { [] }
}

pub spec fn Outboxes.answer(self, query: Query) -> Int {
  range_list(0, max_outboxes).sum(outbox => @answer_in(outbox, query))
}

pub spec fn Outboxes.answer_in(self, outbox: Int, query: Query) -> Int {
  @packing.answer(query, @packing.first_year(outbox % max_spans), @contents(outbox))
}

// No outbox has more than `most` entries, and no covered flood is among the small ones.
pub spec fn Outboxes.are_within(self, most: Int) -> Bool {
  (every outbox in 0..max_outboxes { @contents(outbox).size <= most })
    and every outbox in 0..max_spans { @packing.are_small(@contents(outbox)) }
}

pub fn Outboxes.new(packing: Packing, span_count: Int) -> Outboxes {
  require 1 <= span_count <= max_spans
  claim result.packing == packing and result.span_count == span_count
  claim result.are_within(0) and every query: Query { result.answer(query) == 0 }

  var starts = [u32(0); max_outboxes]
  for span in 0..span_count {
    invariant every outbox in 0..max_outboxes {
      starts[outbox] == if outbox % max_spans < span { start_of(outbox, span_count) } else { 0 }
    }

    starts[span] = u32(span * outbox_size)
    starts[max_spans + span] = u32((span_count + span) * outbox_size)
  }

  entries = List.filled(2 * span_count * outbox_size, u64(0))
  Outboxes { packing, span_count, entries, starts, ends: starts }
}

pub inline fn outbox_for(packing: Packing, year: Int, is_covered: Bool) -> Int {
  claim if year >= 1 and packing.span_of(year) < max_spans {
    result == packing.span_of(year) + if is_covered { max_spans } else { 0 }
  }

  packing.span_of(year) | if is_covered { max_spans } else { 0 }
}

pub inline fn Outboxes.post(edit self, outbox: Int, entry: u64) {
  proved require 0 <= outbox < max_outboxes, outbox % max_spans < @span_count
  proved require @contents(outbox).size < entries_per_delivery + floods_per_run
  claim @packing == old @packing and @span_count == old @span_count
  claim @has_one_more(old self, outbox, entry)

  at = Int(@ends[outbox])
  @ends[outbox] += 1
  @entries[at] = entry
  @entries.prefetch(at + 16)
}

pub spec fn Outboxes.has_one_more(self, before: Outboxes, outbox: Int, entry: u64) -> Bool {
  @packing == before.packing
    and @contents(outbox) == before.contents(outbox) + [entry]
    and every other in 0..max_outboxes {
      other == outbox or @contents(other) == before.contents(other)
    }
}

pub inline fn Outboxes.entries_in(self, outbox: Int) -> [u64] {
  require 0 <= outbox < max_outboxes
  claim result == @contents(outbox)

  @entries[@starts[outbox]..@ends[outbox]]
}

pub inline fn Outboxes.clear(edit self, outbox: Int) {
  require 0 <= outbox < max_outboxes
  claim @packing == old @packing and @span_count == old @span_count
  claim every other in 0..max_outboxes {
    @contents(other) == if other == outbox { [] } else { (old self).contents(other) }
  }

  claim every query: Query {
    @answer(query) == (old self).answer(query) - (old self).answer_in(outbox, query)
  } by {
    one_outbox_differs(old self, self, outbox, query)
  }

  @ends[outbox] = @starts[outbox]
}

proof fn one_outbox_differs(before: Outboxes, after: Outboxes, outbox: Int, query: Query) {
  require 0 <= outbox < max_outboxes, before.packing == after.packing
  require every other in 0..max_outboxes {
    other == outbox or after.contents(other) == before.contents(other)
  }

  claim after.answer(query) - after.answer_in(outbox, query)
    == before.answer(query) - before.answer_in(outbox, query)

  sum_differs_at(
    range_list(0, max_outboxes),
    outbox,
    other => after.answer_in(other, query),
    other => before.answer_in(other, query),
  )
}

pub inline fn Outboxes.post_flood(
  edit self,
  year: Int,
  cents: Int,
  is_covered: Bool,
  most: ProofOnly<Int>,
) {
  proved require @takes(year), 0 <= cents <= @packing.most_cents()
  proved require @are_within(most), most < entries_per_delivery + floods_per_run
  claim @packing == old @packing and @span_count == old @span_count and @are_within(most + 1)
  claim every query: Query {
    @answer(query) == (old self).answer(query) + query.of_flood(year, cents, is_covered)
  }

  @post(outbox_for(@packing, year, is_covered), @packing.entry(year, cents, is_covered))
  proof flood_is_posted(old self, self, year, cents, is_covered, most)
}

pub proof fn flood_is_posted(
  before: Outboxes,
  after: Outboxes,
  year: Int,
  cents: Int,
  is_covered: Bool,
  most: Int,
) {
  spec packing = before.packing

  require before.takes(year), 0 <= cents <= packing.most_cents(), before.are_within(most)
  require after.has_one_more(
    before,
    outbox_for(packing, year, is_covered),
    packing.entry(year, cents, is_covered),
  )

  claim after.are_within(most + 1)
  claim every query: Query {
    after.answer(query) == before.answer(query) + query.of_flood(year, cents, is_covered)
  } by {
    one_outbox_differs(before, after, outbox_for(packing, year, is_covered), query)
  }
}

pub spec fn Outboxes.takes(self, year: Int) -> Bool {
  1 <= year <= Int.max_value() and @packing.span_of(year) < @span_count
}

pub proof fn spans_rise(packing: Packing, year: Int, later: Int) {
  require 1 <= year <= later <= Int.max_value()
  claim 0 <= packing.span_of(year) <= packing.span_of(later)
}

pub inline fn Outboxes.post_covered(edit self, floods: [Flood]) {
  proved require @are_within(entries_per_delivery), floods.size <= floods_per_run
  proved require every flood in floods {
    @takes(flood.year) and flood.loss.units <= @packing.most_cents()
  }

  claim @packing == old @packing
    and @span_count == old @span_count
    and @are_within(entries_per_delivery + floods.size)
  claim every query: Query {
    @answer(query) == (old self).answer(query) + query.of_covered(floods)
  }

  for i, flood in floods {
    @post_flood(flood.year, flood.loss.units, true, proof_only(entries_per_delivery + i))
  }
}

// The words of two years in a row overlap in the table, and the second would wait for the first.
// So every other year is posted, and then the rest.
pub inline fn Outboxes.post_small(edit self, years: [Year], losses: [Int], most: ProofOnly<Int>) {
  proved require years.size == losses.size,
    @are_within(most),
    0 <= most <= entries_per_delivery + floods_per_run - years.size
  proved require every year in years { @takes(year) }
  proved require every loss in losses { 0 <= loss <= @packing.most_cents() }
  claim @packing == old @packing
    and @span_count == old @span_count
    and @are_within(most + years.size)
  claim every query: Query {
    @answer(query)
      == (old self).answer(query)
        + if query.measure is :whole { loss_in(query.year, years, losses) } else { 0 }
  } by {
    halves_add_up(query, years, losses, years.size)
  }

  @post_every_other(0, years, losses, most)
  @post_every_other(1, years, losses, proof_only(most + (years.size + 1) / 2))
}

inline fn Outboxes.post_every_other(
  edit self,
  first: Int,
  years: [Year],
  losses: [Int],
  most: ProofOnly<Int>,
) {
  spec count = (years.size + 1 - first) / 2
  proved require 0 <= first <= 1,
    years.size == losses.size,
    @are_within(most),
    0 <= most <= entries_per_delivery + floods_per_run - count
  proved require every year in years { @takes(year) }
  proved require every loss in losses { 0 <= loss <= @packing.most_cents() }
  claim @packing == old @packing and @span_count == old @span_count and @are_within(most + count)
  claim every query: Query {
    @answer(query) == (old self).answer(query) + every_other(query, first, years, losses, count)
  }

  for n in 0..(years.size + 1 - first) / 2 {
    invariant every query: Query {
      @answer(query) == (old self).answer(query) + every_other(query, first, years, losses, n)
    }

    @post_flood(years[2 * n + first], losses[2 * n + first], false, proof_only(most + n))
  }
}

spec fn every_other(query: Query, first: Int, years: [Int], losses: [Int], count: Int) -> Int {
  decreases count

  at = 2 * (count - 1) + first
  if count <= 0 or not 0 <= at < min(years.size, losses.size) { return 0 }
  every_other(query, first, years, losses, count - 1) + query.of_flood(years[at], losses[at], false)
}

proof fn halves_add_up(query: Query, years: [Int], losses: [Int], size: Int) {
  require years.size == losses.size, 0 <= size <= years.size
  decreases size
  claim every_other(query, 0, years, losses, (size + 1) / 2)
      + every_other(query, 1, years, losses, size / 2)
    == if query.measure is :whole { loss_in(query.year, years[..size], losses[..size]) } else { 0 }

  if size > 0 { halves_add_up(query, years, losses, size - 1) }
}
