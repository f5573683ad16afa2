// Draws long sequences in many kinds of order, for the scripts that limit time and memory.
import random

pub type Piece = sorted | reversed | shuffled | few_values | rare_lows | strays | wobbles | teeth

// Two pieces follow one another in one range of values, or in two that barely meet, or else they
// take turns.
pub type Layout = overlapping | stacked | dealt

pub data Order { first: Piece, second: Piece, layout: Layout }

pub fn all() -> List<Order> {
  Piece.all.flat_map(first => Piece.all.flat_map(second => Layout.all.map(layout => Order {
    first,
    second,
    layout,
  })))
}

// Returns an even number of values in this order, which may be upside down.
pub fn Order.draw(self, edit rng: random.Rng, size: Size) -> List<Int> {
  half = size / 2
  first = draw_piece(edit rng, @first, half)
  second = draw_piece(edit rng, @second, half)
  values = match @layout {
    :overlapping => first + second
    :stacked => first + second.map(value => value + half)
    :dealt => List.filled_by(2 * half, i => if i % 2 == 0 { first[i / 2] } else { second[i / 2] })
  }

  if rng.below(2) == 0 { values } else { values.map(value => -value) }
}

fn draw_piece(edit rng: random.Rng, piece: Piece, size: Size) -> List<Int> {
  step = 2 + rng.below(9)
  match piece {
    :sorted => List.filled_by(size, i => i)
    :reversed => List.filled_by(size, i => size - i)
    :shuffled => List.filled_by(size, _ => rng.below(size))
    :few_values => List.filled_by(size, _ => rng.below(step))
    :rare_lows => List.filled_by(size, _ => min(1, rng.below(step)))
    :strays => List.filled_by(size, i => i + rng.below(step))
    :wobbles => List.filled_by(size, i => i - step * (i % 3))
    :teeth => List.filled_by(size, i => i % size.ceil_div(step))
  }
}
