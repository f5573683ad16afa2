// Finds k subsequences that cover as many values as any k can, by the proof of Greene's theorem.
//
// The work is done on the values' *ranks*, which all differ, and rise where a subsequence can go
// on. A rising list of ranks is a *strand*, and the positions that it stands for are a chain.
//
// Read a tableau's rows from the bottom up, and follow them with the ranks that are still to be
// inserted. Once all are inserted, the first k rows are the best k strands of that word. Undoing an
// insertion only swaps neighbors in the word, and the strands can be mended after each swap without
// losing any length. When all are undone, the word is the sequence itself.
//
// No strand ever reaches below the first k rows, so only those are kept.
part of tableau

// Returns the positions of the best k subsequences, in no particular order.
fn best_chains<T: Ordered>(values: [T], direction: Direction, k: Int) -> List<List<Int>> {
  position_of = positions_by_rank(values, direction)
  (rows, endings) = insert_into_first_rows(inverse(position_of), k)
  strands = undo_insertions(rows, endings)
  strands.map(strand => strand.map(rank => position_of[rank]))
}

// The sort is stable, so of two equal values the later ranks higher for rising, and lower for
// falling.
fn positions_by_rank<T: Ordered>(values: [T], direction: Direction) -> List<Int> {
  var positions = List.filled_by(values.size, at => at)
  positions.sort_with((a, b) => values[a] < values[b])
  if direction == :falling { positions.reverse() }
  positions
}

// Returns the rank at each position, from the position of each rank.
fn inverse(position_of: [Int]) -> List<Int> {
  var ranks = List.filled(position_of.size, 0)
  for rank, at in position_of { ranks[at] = rank }
  ranks
}

// An insertion ends in one of the rows that are kept, or else bumps a rank out of the last of them.
type Ending = in_row(Int) | spilled(Int)

// Returns the first k rows of the ranks' tableau, and how each insertion ended.
fn insert_into_first_rows(ranks: [Int], k: Int) -> (List<List<Int>>, List<Ending>) {
  var tableau = Tableau<Int>.new()
  endings: List<Ending> = ranks.map(rank => {
    row = tableau.bump_down(rank).row
    if row < k { :in_row(row) } else { :spilled(tableau.remove_corner(row)) }
  })

  (take tableau.rows, endings)
}

// Starts with a strand for each row, and returns what they've become once the rows are empty.
//
// The inner loop is that of `bump_up`, which can't be called here because the strands have to be
// mended after each row, and because a spilled rank comes back from no corner.
fn undo_insertions(take rows: List<List<Int>>, endings: [Ending]) -> List<List<Int>> {
  var strands = Strands.of(rows, endings.size)
  for _, ending in reverse endings {
    var (carried, start) = take_back(edit rows, ending)
    var column = start.column
    for row in reverse 0..start.row {
      column = last_smaller(rows[row], carried, column)
      swap(edit rows[row][column], edit carried)
      strands.move_past(carried, rows[row][column..])
    }
  }

  strands.lists()
}

// Returns the last rank that an insertion moved, and the cell that it's taken from. A spilled rank
// would have started a row below the rest.
fn take_back(edit rows: List<List<Int>>, ending: Ending) -> (Int, Cell) {
  match ending {
    :in_row(row) => {
      corner = Cell { row, column: rows[row].size - 1 }
      (pop_corner(edit rows, row), corner)
    }
    :spilled(rank) => (rank, Cell { row: rows.size, column: 0 })
  }
}

// The strands, as doubly linked lists of ranks. A rank that's in none has no links.
type Strands { links: List<Links?> }
data Links { previous: Int?, next: Int? }

fn Strands.of(lists: [List<Int>], rank_count: Int) -> Strands {
  var strands = Strands { links: List<Links?>.filled(rank_count, none) }
  for list in lists {
    for i, rank in list {
      strands.links[rank] = Links { previous: list.get(i - 1), next: list.get(i + 1) }
    }
  }

  strands
}

// Mends the strands as `moved` goes from just after the first of some greater, rising ranks to
// after the last. That only breaks a link from `moved` to one of them, so it goes straight to that
// one.
//
// Each mend links two neighbors in a row, and only undoing a bump ever parts two. So in all there
// are at most two mends for each bump, however long the rows are.
fn Strands.move_past(edit self, moved: Int, passed: [Int]) {
  var column = 0
  while @links[moved] is some(Links { previous, next: some(next) }) {
    column = last_smaller(passed, next, column)
    if passed.get(column + 1) != next { return }

    // The rank to the left is between the two in size, and before both in the word. It takes over
    // the rest of the strand. `moved` gets the rest of its strand in return, or else drops out.
    left = passed[column]
    if @links[left] is some(other) {
      @link(moved, other.next)
    } else {
      @links[left] = replace(edit @links[moved], none)
      @link(previous, left)
    }

    @link(left, next)
  }
}

// Makes two ranks neighbors in a strand, where none stands for its start or its end.
fn Strands.link(edit self, previous: Int?, next: Int?) {
  if previous is some(rank) { @links_of(rank).next = next }
  if next is some(rank) { @links_of(rank).previous = previous }
}

fn Strands.links_of(self, rank: Int) -> edit Links {
  @links[rank] else panic("only a rank that's in a strand is linked")
}

fn Strands.lists(self) -> List<List<Int>> {
  var lists = List<List<Int>>()
  for first, links in @links {
    if links is not some(Links { previous: none, .. }) { continue }
    var list: List<Int> = [first]
    while @links_of(list[list.size - 1]).next is some(next) { list.push(next) }
    lists.push(list)
  }

  lists
}
