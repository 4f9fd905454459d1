// A quoted layer of reinsurance, and the rules for what it pays.
import ./money { Amount }
import ./share { Share }

// It pays the part of each flood's loss that lies between `from` and `to`. Its amounts are those
// of the whole layer, whatever share of it is `offered`.
pub data Layer {
  name: Text,
  from: Amount,
  to: Amount,
  yearly_cap: Amount,
  premium: Amount,
  offered: Share = 100,
} where from < to, "`to` must be above `from`", yearly_cap > 0, "`yearly_cap` must be above 0"

// Returns what the layer owes for one flood, before its yearly cap.
pub inline fn Layer.owed_for(self, loss: Amount) -> Amount {
  claim if loss <= @from { result == 0 }
  claim if @from <= loss <= @to { result == loss - @from }
  claim if loss >= @to { result == @to - @from }

  // It never owes more than its event cap, or more than was lost.
  claim result <= @to - @from and result <= loss

  min(max(loss, @from), @to) - @from
}

// Returns what the layer pays in a year, given the sum of what it owes for that year's floods.
pub inline fn Layer.paid_of(self, owed: Amount) -> Amount {
  claim result <= @yearly_cap and result <= owed
  claim result == owed or result == @yearly_cap

  min(owed, @yearly_cap)
}

// Whether it pays for the cent just above this loss. Layers that only touch never both do.
pub fn Layer.covers(self, loss: Amount) -> Bool { @from <= loss < @to }

// Returns the largest loss for which none of the layers pays anything.
pub fn floor_of(layers: [Layer]) -> Amount {
  claim every layer in layers { result <= layer.from }

  layers.map(layer => layer.from).min() else money.largest
}
