// How many subsequences are longest.
//
// A *level* is the positions whose longest subsequences have one size, and a longest subsequence
// takes one position from each level. The ones that can follow a position are side by side in the
// level below it, so its count is the difference of two running totals. digits.stet does the sums.
part of tableau

// Returns how many longest subsequences there are. Two are different if their positions differ.
pub fn count_longest<T: Ordered>(values: [T], direction: Direction) -> big.Nat
    fails UnorderedValue {
  claim succeeds == all_have_order(values)

  if not values.all(has_order) { fail UnorderedValue {} }
  count_by_levels(values, direction)
}

// Returns how many longest subsequences the pair's sequence has.
pub fn Pair.count_longest<T: Ordered + Copy>(self, direction: Direction) -> big.Nat {
  count_by_levels(@sequence(), direction)
}

fn count_by_levels<T: Ordered>(values: [T], direction: Direction) -> big.Nat {
  sizes = longest_from_each(values, direction)
  var levels = List.filled(sizes.max() else 0, List<Int>())
  for at, size in sizes { levels[size - 1].push(at) }

  // The answer is the count of the last stretch's top level, times all the factors.
  var stretch = Stretch { base_size: size_of_row(levels, 0) }, factors = List<big.Nat>()
  for level in 1..levels.size {
    below = levels[level - 1]
    spans = levels[level].map(at => followers(values, at, below, direction))

    // A count that the whole level shares is set aside. Otherwise a sorted sequence with many ties
    // would have a huge number to add at each of its values.
    if spans.all(span => span == spans[0]) {
      factors.push(stretch.count(spans[0]))
      stretch = Stretch { base_size: spans.size }
    } else {
      stretch.levels.push(spans)
    }
  }

  if levels.last() is some(top) {
    factors.push(stretch.count(Span { start: 0, end: top.size }))
  }

  digits.product(factors)
}

// Some positions that are side by side in a level.
data Span { start: Int, end: Int }

// Returns the part of the level below that can come after a position.
fn followers<T: Ordered>(values: [T], at: Int, below: [Int], direction: Direction) -> Span {
  Span {
    start: below.partition_point(next => next < at),
    end: below.partition_point(next => can_follow(values[at], values[next], direction)),
  }
}

// A base level, whose positions each count as 1, and some levels above it, from the bottom up. Each
// position in those is given as the span of its followers.
data Stretch { base_size: Int, levels: List<List<Span>> = [] }

// Returns the count of a span of the top level.
//
// A level can have a huge count at each of very many positions, so no running total is held whole.
// Each pass up the levels works out the next digit of them all, and keeps just the carries.
fn Stretch.count(self, span: Span) -> big.Nat {
  if @levels.is_empty() { return big.Nat.from_u64(u64(span.end - span.start)) }

  // The count is the difference of two totals, so it has no more digits than they do.
  var passes = Passes.over(self), count = List<digits.Digit>(), carry: digits.Carry = 0
  while not passes.levels.is_empty() {
    passes.climb()
    var digit = digits.zero
    add_span(digits.zero, passes.totals, span, edit carry, edit digit)
    count.push(digit)
    passes.drop_finished_levels()
  }

  digits.join(count)
}

// The state of the passes up a stretch.
data Passes {
  base_size: Int,

  // The levels whose totals may have more digits, and a carry for each of their positions in turn.
  levels: [List<Span>],
  carries: List<digits.Carry>,

  // `totals[n]` is this pass's digit of the count of the first n positions, in the level that the
  // pass has reached. The next level's are made in `spare`.
  totals: List<digits.Digit>,
  spare: List<digits.Digit> = [],
}

fn Passes.over(stretch: Stretch) -> Passes {
  Passes {
    base_size: stretch.base_size,
    levels: stretch.levels,
    carries: List<digits.Carry>.filled(stretch.levels.sum(spans => spans.size), 0),
    totals: List.filled_by(stretch.base_size + 1, n => digits.of(n)),
  }
}

// Makes one pass, which leaves the top level's digits in `totals`.
fn Passes.climb(edit self) {
  var done = 0
  for spans in @levels {
    @spare.grow_to(spans.size + 1, digits.zero)
    for n, span in spans {
      add_span(@spare[n], @totals, span, edit @carries[done + n], edit @spare[n + 1])
    }

    swap(edit @totals, edit @spare)
    done += spans.size
  }
}

// Gets ready for the next pass, if there's one to make. The levels below the first carry have only
// zeros from here on, so they're left out, and the highest of them becomes the base.
fn Passes.drop_finished_levels(edit self) {
  var finished = 0
  while @levels.first() is some(spans) {
    if @carries[finished..finished + spans.size].any(carry => carry != 0) { break }
    finished += spans.size
    @base_size = spans.size
    @levels = @levels[1..]
  }

  if @levels.is_empty() { return }
  @carries.remove_range(0, finished)
  @totals.clear()
  @totals.grow_to(@base_size + 1, digits.zero)
}

// Sets `sum` to one digit of `base` plus the count of a span, in the level that has these totals.
inline fn add_span(
  base: digits.Digit,
  totals: [digits.Digit],
  span: Span,
  edit carry: digits.Carry,
  edit sum: digits.Digit,
) {
  digits.add_difference(base, totals[span.end], totals[span.start], edit carry, edit sum)
}
