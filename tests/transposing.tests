// Transposes.
import tableau { Cell, Pair, Removal, RepeatInRow, Tableau }
import ./helpers { at }
import ./model

fn sample() -> Tableau<Int> { Tableau.from_rows([[1, 2, 4, 7], [3, 5], [6]]) }

test "a transpose's rows are the columns" {
  flipped = sample().transposed()
  expect flipped.rows == [[1, 3, 6], [2, 5], [4], [7]] and "{flipped}" == "1 3 6\n2 5\n4\n7"
  expect flipped.size == 7 and flipped.shape() == [3, 2, 1, 1]
  expect flipped.corners() == [at(0, 2), at(1, 1), at(3, 0)]
  expect flipped.transposed() == sample()
}

test "a transpose can be edited, and the first tableau stays as it was" {
  first = sample()
  var grown = first.transposed()
  expect grown.insert(0) == at(4, 0) and grown.rows == [[0, 3, 6], [1, 5], [2], [4], [7]]
  expect first == sample()
  expect grown.reverse_insert(at(4, 0)) == 0 and grown == first.transposed()

  var shrunk = first.transposed()
  expect shrunk.slide_out(at(0, 0)) == Removal { value: 1, vacated: at(3, 0) }
  expect shrunk.rows == [[2, 3, 6], [4, 5], [7]] and first == sample()
}

test "one row and one column are each other's transpose" {
  row = Tableau<Int>.from_rows([[10, 20, 30]])
  column = Tableau<Int>.from_rows([[10], [20], [30]])
  expect row.transposed() == column and column.transposed() == row
}

test "a tableau of no value or one is its own transpose" {
  small = each(Tableau<Int>.new(), Tableau.of([5]))
  expect small.transposed() == small
}

test "reversing a sequence of distinct values transposes its tableau" (values: List<Int>) {
  expect Tableau.of([4, 1, 5, 3, 2]).rows == [[1, 2], [3, 5], [4]]
  expect Tableau.of([4, 1, 5, 3, 2]).transposed().rows == [[1, 3, 4], [2, 5]]
  expect Tableau.of([4, 1, 5, 3, 2]).transposed() == Tableau.of([2, 3, 5, 1, 4])

  // This is a theorem of Schensted's, so it doesn't rely on a model.
  distinct = Set.of(values).keys()
  expect Tableau.of(distinct).transposed() == Tableau.of(distinct.reversed())
}

fn bits(rows: [List<F64>]) -> List<List<u64>> { rows.map(row => row.map(x => x.bits())) }

test "a transpose has the very values that were there" {
  flipped = Tableau<F64>.from_rows([[-0.0, 1.5, 4.0], [2.5]]).transposed()
  expect bits(flipped.rows) == bits([[-0.0, 2.5], [1.5], [4.0]])

  zeros = Tableau<F64>.from_rows([[-1.0, 0.0], [-0.0]])
  expect bits(zeros.transposed().rows) == bits([[-1.0, -0.0], [0.0]])
  expect bits(zeros.transposed().transposed().rows) == bits(zeros.rows)
}

test "a tableau with equal values in a row is refused, with the first repeat" {
  expect Tableau.of([1, 1]).transposed() fails RepeatInRow { cell: Cell { row: 0, column: 1 } }
  expect Tableau.of([-0.0, 0.0]).transposed() fails RepeatInRow { .. }

  lower = Tableau<Int>.from_rows([[1, 2, 3, 4], [2, 5, 5, 5], [6, 6]])
  expect lower.transposed() fails RepeatInRow { cell: Cell { row: 1, column: 2 } }
  expect "{RepeatInRow { cell: at(1, 2) }}"
    == "the value at row 1, column 2 equals the one to its left, so they can't share a column"
}

test "a tableau has a transpose once its repeat is slid out" {
  var numbers = Tableau<Int>.from_rows([[1, 1, 3], [2, 4]])
  expect numbers.transposed() fails RepeatInRow { cell: Cell { row: 0, column: 1 } }
  expect numbers.slide_out(at(0, 1)) == Removal { value: 1, vacated: at(0, 2) }
  expect numbers.rows == [[1, 3], [2, 4]] and numbers.transposed().rows == [[1, 2], [3, 4]]
}

test "equal values in different rows are no obstacle" {
  staircase = Tableau<Int>.from_rows([[1, 2, 4], [2, 3], [3]])
  expect staircase.transposed().rows == [[1, 2, 3], [2, 3], [4]]
}

fn expect_matches_the_model(values: [Int]) {
  first = Tableau.of(values)
  columns = model.columns(first.rows)
  if model.is_tableau(columns) {
    expect first.transposed() == Tableau.from_rows(columns)
    expect first.transposed().transposed() == first
  } else {
    expect first.transposed() fails RepeatInRow { .. }
  }
}

test "a tableau is transposed just if its columns make a tableau" (values: List<Int>) {
  expect_matches_the_model(values)
}

test "every small tableau is transposed just if its columns make a tableau" {
  for values in model.all_sequences(each(0..=6), 5) { expect_matches_the_model(values) }
}

test "a pair's transpose is a pair like any other" {
  first = Pair.of([4, 1, 5, 3, 2])
  var flipped = first.transposed()
  expect flipped.insertion.rows == [[1, 3, 4], [2, 5]]
  expect flipped.recording.rows == [[1, 2, 5], [3, 4]]
  expect flipped == Pair.from_tableaux(first.insertion.transposed(), first.recording.transposed())
  expect flipped.sequence() == [2, 5, 1, 3, 4] and flipped.transposed() == first

  expect flipped.longest(:rising).positions == [0, 3, 4]
  expect flipped.count_longest(:rising).to_u64() == 2
  expect flipped.best_together(:rising, 2).sum(each => each.positions.size) == 5

  flipped.push(6)
  expect flipped.sequence() == [2, 5, 1, 3, 4, 6] and first.sequence() == [4, 1, 5, 3, 2]
  expect flipped.pop() == 6 and flipped.pop() == 4 and flipped.sequence() == [2, 5, 1, 3]
}

test "the empty pair is its own transpose" {
  expect Pair<Int>.new().transposed() == Pair<Int>.new()
}

test "a pair of texts has a transpose, whether they're owned or borrowed" {
  fruit = Pair<Text>.of(["pear", "fig", "plum"])
  expect fruit.insertion.rows == [["fig", "plum"], ["pear"]]
  expect fruit.transposed().insertion.rows == [["fig", "pear"], ["plum"]]
  expect fruit.transposed().sequence() == ["fig", "plum", "pear"]

  words = "pear fig plum".words().list()
  expect Pair.of(words).transposed().sequence() == ["fig", "plum", "pear"]
}

test "a pair is refused only if equal values share a row" {
  expect Pair.of([2, 2, 1, 1]).transposed() fails RepeatInRow { cell: Cell { row: 0, column: 1 } }
  expect Pair.of([2, 1, 2]).transposed().sequence() == [2, 2, 1]
}

test "every small pair's transpose swaps rising for falling, and transposes back" {
  for values in model.all_sequences(each(0..=5), 5) {
    first = Pair.of(values)
    columns = model.columns(first.insertion.rows)
    if not model.is_tableau(columns) {
      expect first.transposed() fails RepeatInRow { .. }
      continue
    }

    flipped = first.transposed()
    expect flipped.insertion.rows == columns
    expect flipped.recording.rows == model.columns(first.recording.rows)
    expect flipped == Pair.of(flipped.sequence()) and flipped.transposed() == first
    expect flipped.longest(:rising).values.size == first.longest(:falling).values.size
  }
}
