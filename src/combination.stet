// A set of layers that the pool could buy together.
import ./layer { Layer }
import ./money { Amount }

// What the report calls buying nothing.
pub const no_cover = "(no cover)"

// Its layers go from the lowest to the highest. It may have none.
pub type Combination {
  pub readonly name: Text,
  pub readonly layers: List<Layer>,
  pub readonly premium: Amount,
}
  claim is_stacked(@layers)
  claim @premium.units == @layers.sum(layer => layer.premium.units)
  claim if @name == no_cover { @layers.is_empty() }

pub type Refusal = overlap(lower: Text, upper: Text) | premium_too_large | named_no_cover

// The layers may come in any order.
pub fn Combination.new(name: Str, chosen: [Layer]) -> Combination {
  claim if succeeds { is_permutation(result.layers, chosen) }

  if name == no_cover and not chosen.is_empty() { fail Refusal.named_no_cover }

  layers = chosen.sorted_by(layer => layer.from)
  for i in 1..layers.size {
    if layers[i - 1].overlaps(layers[i]) {
      fail Refusal.overlap(layers[i - 1].name, layers[i].name)
    }
  }

  var premium: Amount = 0
  for layer in layers {
    premium = premium.checked_add(layer.premium) else fail Refusal.premium_too_large
  }

  Combination { name, layers, premium }
}

pub spec fn is_stacked(layers: [Layer]) -> Bool {
  every i in 1..layers.size { layers[i - 1].to <= layers[i].from }
}

// Together, a combination's layers never owe more for a flood than the pool lost.
pub proof fn never_owes_more_than_the_loss(combination: Combination, loss: Amount) {
  claim combination.layers.sum(layer => layer.owed_for(loss).units) <= loss.units

  stack_owes_up_to_its_top(combination.layers, loss)
}

proof fn stack_owes_up_to_its_top(layers: [Layer], loss: Amount) {
  require is_stacked(layers)
  claim layers.sum(layer => layer.owed_for(loss).units)
    <= if layers.last() is some(top) { min(loss, top.to).units } else { 0 }

  if layers.size > 0 { stack_owes_up_to_its_top(layers[..layers.size - 1], loss) }
}
