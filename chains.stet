// Finds k subsequences that cover as many values as any k can, by the proof of Greene's theorem.
//
// Read a tableau's rows from the bottom up, and follow them with the values that are still to be
// inserted. Once all are inserted, the first k rows are the best k rising subsequences of that
// word, which are called *chains* here. Undoing an insertion only swaps neighbors in the word, and
// the chains can be mended after each swap without losing any length. When all are undone, the word
// is the sequence itself.
//
// No chain ever reaches below the first k rows, so only those are kept.
part of tableau

// Returns the positions of the best k subsequences, in no particular order.
fn best_chains<T: Ordered>(values: [T], direction: Direction, k: Int) -> List<List<Int>> {
  // Each value is replaced by its rank, so that none are equal and the ones that we want rise.
  var by_rank = List.filled_by(values.size, at => at)
  by_rank.sort_with((a, b) => values[a] < values[b])
  if direction == :falling { by_rank.reverse() }
  var ranks = List.filled(values.size, 0)
  for rank, at in by_rank { ranks[at] = rank }

  // A rank that's bumped out of the first k rows is set aside, until its insertion is undone.
  var tableau = Tableau<Int>.new(), landings = List<Cell>(), spilled = List<Int>()
  for rank in ranks {
    landing = tableau.bump_down(rank)
    if landing.row == k { spilled.push(tableau.close_hole(landing).value) }
    landings.push(landing)
  }

  var rows = take tableau.rows
  var chains = Chains.of(rows, ranks.size)
  for _, landing in reverse landings {
    if landing.row == k {
      rows.push([spilled.pop() else panic("each spill is undone once")])
    }

    var carried = pop_corner(edit rows, landing.row), column = landing.column
    for row in reverse 0..landing.row {
      column = last_smaller(rows[row], carried, column)
      swap(edit rows[row][column], edit carried)
      chains.move_past(carried, rows[row][column..])
    }
  }

  chains.lists().map(chain => chain.map(rank => by_rank[rank]))
}

// The chains, as doubly linked lists of ranks. A rank that's in none has no links.
type Chains { links: List<Links?> }
data Links { previous: Int?, next: Int? }

fn Chains.of(lists: [List<Int>], rank_count: Int) -> Chains {
  var chains = Chains { links: List<Links?>.filled(rank_count, none) }
  for list in lists {
    for i, rank in list {
      chains.links[rank] = Links { previous: list.get(i - 1), next: list.get(i + 1) }
    }
  }

  chains
}

// Mends the chains as `moved` goes from just after the first of some greater, rising ranks to after
// the last. That only breaks a link from `moved` to one of them, so it goes straight to that one.
//
// Each mend links two neighbors in a row, and only undoing a bump ever parts two. So in all there
// are at most two mends for each bump, however long the rows are.
fn Chains.move_past(edit self, moved: Int, passed: [Int]) {
  var column = 0
  while @links[moved] is some(Links { previous, next: some(next) }) {
    column = last_smaller(passed, next, column)
    if passed.get(column + 1) != next { return }

    // The rank to the left is between the two in size, and before both in the word. It takes over
    // the rest of the chain. `moved` gets the rest of its chain in return, or else drops out.
    left = passed[column]
    if @links[left] is some(other) {
      @link(moved, other.next)
    } else {
      @links[left] = replace(edit @links[moved], none)
      @link(previous, left)
    }

    @link(left, next)
  }
}

// Makes two ranks neighbors in a chain, where none stands for its start or its end.
fn Chains.link(edit self, previous: Int?, next: Int?) {
  if previous is some(rank) { @links_of(rank).next = next }
  if next is some(rank) { @links_of(rank).previous = previous }
}

fn Chains.links_of(self, rank: Int) -> edit Links {
  @links[rank] else panic("only a rank that's in a chain is linked")
}

fn Chains.lists(self) -> List<List<Int>> {
  var lists = List<List<Int>>()
  for first, links in @links {
    if links is not some(Links { previous: none, .. }) { continue }
    var list: List<Int> = [first]
    while @links_of(list[list.size - 1]).next is some(next) { list.push(next) }
    lists.push(list)
  }

  lists
}
