// Makes long sequences in many kinds of order.
import random

pub type Order =
  | sorted
  | reversed
  | shuffled
  | few_values
  | rare_lows
  | strays
  | wobbles
  | teeth
  | reversed_ties
  | swapped_pairs
  | square
  | far_jumps

// The longest, the count and the best k are each tried on these by themselves, at full size.
pub const plain: List<Order> = [
  :shuffled,
  :few_values,
  :sorted,
  :reversed,
  :reversed_ties,
  :swapped_pairs,
  :square,
]

// A mix is made of two of these.
const pieces: List<Order> = [
  :sorted,
  :reversed,
  :shuffled,
  :few_values,
  :rare_lows,
  :strays,
  :wobbles,
  :teeth,
]

// Returns a sequence in this order, which is always the same one for a size.
pub fn Order.values(self, size: Size) -> List<Int> {
  var rng = random.new(1)
  @draw(edit rng, size, spread: 26)
}

// `spread` is the number of different values or of teeth, or how far a value strays or wobbles.
fn Order.draw(self, edit rng: random.Rng, size: Size, spread: Int) -> List<Int> {
  side = size.isqrt()
  quarter = size / 4
  match self {
    :sorted => List.filled_by(size, i => i)
    :reversed => List.filled_by(size, i => size - i)
    :shuffled => List.filled_by(size, _ => rng.below(size))
    :few_values => List.filled_by(size, _ => rng.below(spread))
    :rare_lows => List.filled_by(size, _ => min(1, rng.below(spread)))
    :strays => List.filled_by(size, i => i + rng.below(spread))
    :wobbles => List.filled_by(size, i => i - spread * (i % 3))
    :teeth => List.filled_by(size, i => i % size.ceil_div(spread))

    // These two have 2^(size / 2) longest subsequences, in one direction.
    :reversed_ties => List.filled_by(size, i => -(i / 2))
    :swapped_pairs => List.filled_by(size, i => i ^ 1)

    // This has a square tableau.
    :square => List.filled_by(size, i => i % side * side - i / side)

    // This makes two long rows, and then bumps values from the first to far left in the second.
    :far_jumps => List.filled_by(quarter, i => size + i)
      + List.filled_by(2 * quarter, i => 2 * i)
      + List.filled_by(quarter, i => 2 * (quarter + i) - 1)
  }
}

// Two pieces follow one another in one range of values, or in two that barely meet, or else they
// take turns.
pub type Layout = overlapping | stacked | dealt

pub data Mix { first: Order, second: Order, layout: Layout }

// Returns every two pieces, in every layout.
pub fn mixes() -> List<Mix> {
  pieces.flat_map(first => pieces.flat_map(second => Layout.all.map(layout => Mix {
    first,
    second,
    layout,
  })))
}

// Returns an even number of values in this mix of orders, which may be upside down.
pub fn Mix.draw(self, edit rng: random.Rng, size: Size) -> List<Int> {
  half = size / 2
  first = draw_piece(edit rng, @first, half)
  second = draw_piece(edit rng, @second, half)
  values = match @layout {
    :overlapping => first + second
    :stacked => first + second.map(value => value + half)
    :dealt => List.filled_by(2 * half, i => if i % 2 == 0 { first[i / 2] } else { second[i / 2] })
  }

  if rng.below(2) == 0 { values } else { values.map(value => -value) }
}

fn draw_piece(edit rng: random.Rng, order: Order, size: Size) -> List<Int> {
  spread = 2 + rng.below(9)
  order.draw(edit rng, size, spread)
}
