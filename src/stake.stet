// What the pool buys of one layer.
import ./layer { Layer }
import ./money { Amount }
import ./share { Share, share_rounded_down, share_rounded_up }

// `share` is of the whole layer, and not of what's offered.
pub data Stake { layer: Layer, share: Share } where share <= layer.offered

pub fn Stake.premium(self) -> Amount { share_rounded_up(@layer.premium, @share) }

pub fn Stake.yearly_cap(self) -> Amount { share_rounded_down(@layer.yearly_cap, @share) }

pub spec fn is_in_order(stakes: [Stake]) -> Bool {
  every j in 0..stakes.size {
    every i in 0..j { stakes[i].layer.from <= stakes[j].layer.from }
  }
}
