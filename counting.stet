// How many subsequences are longest.
//
// A *level* is the positions whose longest subsequences have one size, and a longest subsequence
// takes one position from each level. The ones that can follow a position are side by side in the
// level below it, so its count is the difference of two running totals.
part of tableau

// Returns how many longest subsequences there are. Two are different if their positions differ.
pub fn count_longest<T: Ordered>(values: [T], direction: Direction) -> big.Nat
    fails UnorderedValue {
  claim succeeds == all_have_order(values)

  if not values.all(has_order) { fail UnorderedValue {} }
  count_by_levels(values, direction)
}

// Returns how many longest subsequences the pair's sequence has.
pub fn Pair.count_longest<T: Ordered + Copy>(self, direction: Direction) -> big.Nat {
  count_by_levels(@sequence(), direction)
}

fn count_by_levels<T: Ordered>(values: [T], direction: Direction) -> big.Nat {
  sizes = longest_from_each(values, direction)
  var levels = List.filled(sizes.max() else 0, List<Int>())
  for at, size in sizes { levels[size - 1].push(at) }

  // A *stretch* is the levels above one whose positions each count as 1, and `ones` is that level's
  // size. The answer is the count of the last stretch's top level, times all the factors.
  var ones = size_of_row(levels, 0), stretch = List<List<Term>>(), factors = List<big.Nat>()
  for level in 1..levels.size {
    below = levels[level - 1]
    terms = levels[level].map(at => Term { span: followers(values, at, below, direction) })

    // A count that the whole level shares is set aside. Otherwise a sorted sequence with many ties
    // would have a huge number to add at each of its values.
    if terms.all(term => term.span == terms[0].span) {
      factors.push(total_in(ones, replace(edit stretch, []), terms[0].span))
      ones = terms.size
    } else {
      stretch.push(terms)
    }
  }

  if levels.last() is some(top) {
    factors.push(total_in(ones, stretch, Span { start: 0, end: top.size }))
  }

  product(factors)
}

data Span { start: Int, end: Int }

// Returns the part of the level below that can come after a position.
fn followers<T: Ordered>(values: [T], at: Int, below: [Int], direction: Direction) -> Span {
  Span {
    start: below.partition_point(next => next < at),
    end: below.partition_point(next => can_follow(values[at], values[next], direction)),
  }
}

// A limb is whole bytes, and leaves room in an Int for a sum of three.
const limb_bytes = 7
const limb_bits = 8 * limb_bytes

// More limbs to a digit take more memory, and fewer take more passes.
const digit_limbs = 8

type Limb = Int where 0 <= it < 1 << limb_bits
type Digit = [Limb; digit_limbs]
type Carry = Int where -1 <= it <= 1

// A position adds the count of a span of the level below to its own level's running total. `carry`
// is what that sum passes on from one digit to the next.
data Term { span: Span, carry: Carry = 0 }

// Returns the count of a span of a stretch's top level.
//
// A level can have a huge count at each of very many positions, so no running total is held whole.
// Each pass up the levels works out the next higher digit of them all, and keeps just the carries.
fn total_in(ones: Int, take stretch: List<List<Term>>, span: Span) -> big.Nat {
  if stretch.is_empty() { return big.Nat.from_u64(u64(span.end - span.start)) }

  // The answer is the total of one more level, which has just this term.
  stretch.push([Term { span }])

  // `totals[n]` is this pass's digit of the count of a level's first n positions.
  var totals = List.filled_by(ones + 1, n => digit_of(n)), next = List<Digit>()
  var bytes = List<u8>(), lowest = 0
  loop {
    for edit terms in stretch[lowest..] {
      next.grow_to(terms.size + 1, digit_of(0))
      for n, edit term in terms { term.add(totals, next[n], edit next[n + 1]) }
      swap(edit totals, edit next)
    }

    for limb in totals[1] { bytes.extend(u64(limb).le_bytes()[..limb_bytes]) }

    // The levels below the first carry have only zeros from here on, so they're left out. There's
    // always such a level, since the first one's totals fit in a digit.
    lowest += stretch[lowest..].find_where(terms => terms.any(term => term.carry != 0)) else break
    totals.clear()
    totals.grow_to(stretch[lowest - 1].size + 1, digit_of(0))
  }

  big.Nat.from_bytes(bytes.reversed())
}

fn digit_of(lowest: Limb) -> Digit {
  var digit: Digit = [0; digit_limbs]
  digit[0] = lowest
  digit
}

// Sets one digit of the running total `after` this term, from the one `before` it.
inline fn Term.add(edit self, below: [Digit], before: Digit, edit after: Digit) {
  high = below[@span.end]
  low = below[@span.start]
  var carry: Carry = @carry
  for i in 0..digit_limbs {
    sum = before[i] + high[i] - low[i] + carry
    after[i] = sum & ((1 << limb_bits) - 1)
    carry = sum >> limb_bits
  }

  @carry = carry
}

// Multiplies by halves, so that few of the products are large.
fn product(factors: [big.Nat]) -> big.Nat {
  claim terminates

  match factors {
    [] => big.Nat.from_u64(1)
    [only] => only
    // allow(deep-input): each call halves the list.
    else => product(factors[..factors.size / 2]).mul(product(factors[factors.size / 2..]))
  }
}
