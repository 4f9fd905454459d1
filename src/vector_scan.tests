import sim
import ./catalog { Flood }
import ./flood_rows
import ./money { Amount }

const last_year = 99_999_998
const usual_columns: [Column] = [:year, :ignored, :loss]

// What's around the rows looks like more of them, and mustn't be read.
fn scanned(rows: [u8], columns: [Column] = usual_columns) -> List<Flood>? {
  var text = concat(["7,\"7\r,7\n".repeat(margin / 8), rows, "7,7\r\n\",7,".repeat(20)])
  text.grow_to(text_size, '7')

  var scanner = Scanner(columns, last_year)
  count = try scanner.scan(text[..text_size], rows.size)
  List.filled_by(count, i => Flood { year: scanner.years[i], loss: Amount.units(scanner.cents[i]) })
}

fn read_by_library(rows: [u8], columns: [Column] = usual_columns) -> List<Flood> {
  names = List.filled_by(columns.size, i => match columns[i] {
    :ignored => "note{i}"
    else => "{columns[i].name}"
  })

  flood_rows.read_floods("{names.join(",")}\n{rows.utf8_lossy()}", last_year)
}

// Puts the row among eight that are fine.
fn among_others(row: Str) -> Text { "1,a,5.00\n".repeat(3) + "{row}\n" + "2,b,6.25\n".repeat(5) }

test "it reads numbers of every length itself" {
  digits = each("987654321012345", "999999989999999", "100000000000000")
  size = each(1..14)
  decimals = each("", ".5", ".07")
  rows = among_others("{digits[..min(size, 8)]},x y,{digits[..size]}{decimals}")
  if size + decimals.size <= 15 {
    expect scanned(rows) == read_by_library(rows)
  } else {
    expect scanned(rows) is none
  }
}

test "it gives up on what it might misread" {
  row = each(
    "1,x,12345678901234",
    "1,x,1234567890123456",
    "1,x,1.234",
    "1,x,1e3",
    "1,x,-1",
    "1,x,",
    "1,x,.",
    "1,x,5,",
    "1,5.00",
    "1",
    "",
    "0,x,5",
    ",x,5",
    "99999999,x,5",
    "000000001,x,5",
    "1,\"x\",5",
    "1,x\ry,5",
    "1,x,5\r",
  )
  expect scanned(among_others(row)) is none
}

test "a row with too few cells isn't hidden by one with too many" {
  expect scanned(among_others(each("1,5.00\n1,x,y,5.00", "12345678,5\n1,,,5"))) is none
  expect scanned("1,5\n".repeat(8) + "1\n1,2,3\n", [:year, :loss]) is none
  expect scanned("5,1\n".repeat(8) + "1\n1,2,3\n", [:loss, :year]) is none
}

test "a byte that has moved isn't missed, though the counts of separators are still right" {
  columns: [Column] = if each(true, false) { usual_columns } else { [:year, :loss, :ignored] }
  row = "1,2,34" + each("\n", "\r\n")
  var rows = copy row.repeat(10).bytes
  from = each(row.size..2 * row.size)
  rows.insert(each(0..3 * row.size), rows.remove(from))
  if scanned(rows, columns) is some(floods) { expect floods == read_by_library(rows, columns) }
}

test "it fills a whole window" {
  rows = each("1,5\n", "1,x,5.0\n")
  columns: [Column] = if rows.size == 4 { [:year, :loss] } else { usual_columns }
  expect scanned(rows.repeat(window_size / rows.size), columns)?.size == window_size / rows.size
  expect scanned(each("\n", ",").repeat(window_size - 1) + "\n", [:loss, :year]) is none
}

fn any_digits(most: Int) -> Text {
  "{1 + Sim.below(999_999_999)}{Sim.below(1_000_000_000)}".first_bytes(1 + Sim.below(most))
}

fn any_rows(columns: [Column]) -> List<u8> {
  line_end = sim.one_of(["\n", "\r\n"])
  has_two_decimals = Sim.below(2) == 0
  var rows = List<u8>()
  for _ in 0..8 + Sim.below(12) {
    decimals = if has_two_decimals { ".{Sim.below(10)}3" } else { sim.one_of(["", ".5", ".07"]) }
    cells = columns.map(column => match column {
      :year => any_digits(8).replace("99999999", "1")
      :loss => any_digits(12) + decimals
      :ignored => sim.one_of(["", "7", "1.5", "New Orleans!", "é".repeat(40)])
    })

    rows.extend(cells.join(",") + line_end)
  }

  rows
}

test "whatever it reads, the CSV library reads the same" (damage: u8, is_at_edges: Bool) {
  var columns = List.filled(Sim.below(if is_at_edges { 2 } else { 4 }), Column.ignored)
  columns.insert(if is_at_edges { 0 } else { Sim.below(columns.size + 1) }, :year)
  columns.insert(if is_at_edges { columns.size } else { Sim.below(columns.size + 1) }, :loss)

  var rows = any_rows(columns)
  expect scanned(rows, columns) == read_by_library(rows, columns)

  for _ in 0..1 + damage % 3 {
    byte = sim.one_of(concat(["09/:.,,\"\r\n e-", [0, 0x1e, 0xb0, 0xff]]))
    at = Sim.below(rows.size - 1)
    match Sim.below(3) {
      0 => rows[at] = byte
      1 => rows.insert(at, byte)
      else => rows.remove(at)
    }
  }

  if scanned(rows, columns) is some(floods) {
    expect floods == read_by_library(rows, columns)
    expect floods.size == rows.count(byte => byte == '\n')
  }
}
