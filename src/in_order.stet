// Prices a catalog that's in order of its years as it's read, so that hardly any of it is kept.
import ./batch { Batch }
import ./pricing { Pricer }
import ./segments { Irregular, SegmentReader, SegmentedFile, Tickets }
import ./totals { Priced, Totals }
import ./year_runs { YearRuns }

// A segment's first and last years, which may have more floods in the segments beside it.
type Edges { segment: Size, years: Batch }
  claim @years.is_sound()

// What one core has read. `totals` leaves out the edges.
type Share { flood_count: Size, totals: Totals, edges: List<Edges> }

// Returns none if the file is in another order, or is irregular. `empty` has had no years added.
pub fn price(source: SegmentedFile, empty: Pricer) -> Priced? {
  shares = with Tickets = source.tickets() {
    source.on_each_core((edit reader) => read_share(edit reader, empty))
  } catch Irregular(_) {
    return none
  }

  var pricer = copy empty, all_edges = List<Edges>(), flood_count = 0, all_totals = List<Totals>()
  for share in take shares {
    flood_count += share.flood_count
    all_totals.push(take share.totals)
    all_edges.append(take share.edges)
  }

  // Every other year lies between its segment's edges, so the file is in order if these are.
  all_edges.sort_by_int(edges => edges.segment)
  var joined = Batch { floor: empty.floor() }
  for edges in take all_edges {
    if not joined.try_append(edges.years) { return none }
  }

  pricer.add(joined)
  var totals = pricer.finish()
  for more in all_totals { totals.add(more) }
  Priced { year_count: source.year_count, flood_count, totals }
}

fn read_share(edit reader: SegmentReader, empty: Pricer) -> Share {
  var pricer = copy empty, runs = YearRuns(empty.floor()), edges = List<Edges>(), flood_count = 0
  loop {
    segment = reader.read_next((years, cents) => {
      if not runs.try_add(years, cents) { fail Irregular {} }
      flood_count += years.size
    }) else break

    edges.push(Edges { segment, years: runs.take_edges() })
    pricer.add(runs.batch)
    runs.clear()
  }

  Share { flood_count, totals: pricer.finish(), edges }
}
