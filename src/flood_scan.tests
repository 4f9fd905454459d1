import sim
import ./flood_rows

fn scanned(rows: [u8], columns: [Column] = [:year, :loss]) -> List<Flood>? {
  var buffer = copy rows
  floods = scan(edit buffer, columns, 99)
  expect buffer == rows
  floods
}

test "it reads the usual rows itself" {
  expect scanned("1,5\n99,0.5\r\n07,12.34\n")
    == [Flood { year: 1, loss: 5 }, Flood { year: 99, loss: 0.5 }, Flood { year: 7, loss: 12.34 }]
  expect scanned("e1,8.25,\"Gulf, east\",3,\r\n", [:ignored, :loss, :ignored, :year, :ignored])
    == [Flood { year: 3, loss: 8.25 }]
}

test "it reads a number of every length up to 16 digits" {
  digits = each("9876543210123456", "9999999999999999", "1000000000000000")[..each(1..17)]
  floods = scanned("1,{digits}.99\n") else panic("it gave up")
  expect floods[0].loss.text() == "{digits}.99"
}

test "it gives up on what it might misread" {
  row = each(
    "1,12345678901234567",
    "1,1.234",
    "1,1e3",
    "1,-1",
    "1,",
    "1,5,",
    "1",
    "0,5",
    "100,5",
    "",
  )
  expect scanned("{row}\n") is none
  expect scanned(each("1,5", "1,5\r", "1,5.", "1,")) is none
}

test "whatever it reads, the CSV library reads the same" (damage: u8, has_note: Bool) {
  var rows = List<u8>()
  for _ in 0..1 + Sim.below(3) {
    whole = "{Sim.below(1_000_000_000)}{Sim.below(1_000_000_000)}".first_bytes(1 + Sim.below(17))
    if has_note { rows.extend(sim.one_of([",", "x,", "\"a,b\",", "\"\","])) }
    rows.extend("{1 + Sim.below(99)},{whole}{sim.one_of(["", ".5", ".07"])}")
    rows.extend(sim.one_of(["\n", "\r\n"]))
  }

  for _ in 0..damage % 3 {
    byte = sim.one_of(concat(["09/:.,\"\r\n e-", [0, 0xb0, 0xff]]))
    at = Sim.below(rows.size)
    if Sim.below(2) == 0 { rows[at] = byte } else { rows.insert(at, byte) }
  }

  columns: List<Column> = if has_note { [:ignored, :year, :loss] } else { [:year, :loss] }
  if scanned(rows, columns) is some(floods) {
    header = if has_note { "note,year,loss\n" } else { "year,loss\n" }
    expect floods == flood_rows.read_floods("{header}{rows.utf8_lossy()}", 99)
    expect floods.size == rows.count(byte => byte == '\n')
  }
}
