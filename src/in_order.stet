// Prices a catalog that's in order of its years as it's read, so that hardly any of it is kept.
import ./batch { Batch }
import ./pricing { Priced, Pricer, Totals }
import ./segments { Irregular, SegmentReader, SegmentedFile, Tickets }
import ./year_runs { YearRuns }

// A segment's first and last years, which may have more floods in the segments beside it.
type Edges { segment: Size, years: Batch }

// What one core has read. `totals` leaves out the edges.
type Share { flood_count: Size, totals: Totals, edges: List<Edges> }

// Returns none if the file is in another order, or is irregular. `empty` has had no years added.
pub fn price(source: SegmentedFile, empty: Pricer) -> Priced? {
  shares = with Tickets = source.tickets() {
    source.on_each_core((edit reader) => read_share(edit reader, empty))
  } catch Irregular(_) {
    return none
  }

  // Every other year lies between its segment's edges, so the file is in order if these are.
  var joined = Batch {}
  for edges in shares.flat_map(share => share.edges).sorted_by(edges => edges.segment) {
    if not joined.try_append(edges.years) { return none }
  }

  var pricer = copy empty
  pricer.add(joined)
  var priced = Priced { year_count: source.year_count, flood_count: 0, totals: pricer.finish() }
  for share in shares {
    priced.flood_count += share.flood_count
    priced.totals.add(share.totals)
  }

  priced
}

fn read_share(edit reader: SegmentReader, empty: Pricer) -> Share {
  var pricer = copy empty, runs = YearRuns(empty.floor()), edges = List<Edges>(), flood_count = 0
  loop {
    segment = reader.read_next((years, cents) => {
      if not runs.try_add(years, cents) { fail Irregular {} }
      flood_count += years.size
    }) else break

    edges.push(Edges { segment, years: runs.batch.take_edges() })
    pricer.add(runs.batch)
    runs.batch.clear()
  }

  Share { flood_count, totals: pricer.finish(), edges }
}
