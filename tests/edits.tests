// Mixes of edits on several types of value, including values that are equal but can be told apart.
//
// The model never sees a tie. Each value goes into it as a key, made of its rank and then a serial
// number, so of two values with one rank the later is the greater. The package only gets to compare
// the ranks, and still has to put each value where the model puts its key.
import tableau { Pair, Tableau }
import ./helpers { Small, at, random_values }
import ./model

const serial_bits = 32

fn key_of(rank: Int, serial: Int) -> Int { (rank << serial_bits) + serial }
fn rank_of(key: Int) -> Int { key >> serial_bits }
fn ranks_in(rows: [List<Int>]) -> List<List<Int>> { rows.map(row => row.map(rank_of)) }

// A tag spells a small serial number in 0.0 and -0.0, so all tags are equal.
data Tagged is Ordered { rank: Int, tag: List<F64> }

const tag_size = 10

// Both zeros print as 0, so a tag is shown by its signs.
Tagged is Shown {
  fn text(self) -> Text { "{@rank}{signs(@tag)}" }
}

fn signs(numbers: [F64]) -> Text {
  numbers.map(x => if x.bits() >> 63 == 1 { "-" } else { "+" }).join("")
}

fn tagged(key: Int) -> Tagged {
  tag = List.filled_by(tag_size, bit => if (key >> bit) % 2 == 1 { -0.0 } else { 0.0 })
  Tagged { rank: rank_of(key), tag }
}

test "tagged values of one rank are equal, and print differently" {
  first = tagged(key_of(3, 0))
  later = tagged(key_of(3, 1 << each(0..tag_size)))
  expect first == later and "{first}" != "{later}" and "{[first]}" != "{[later]}"
}

// A step's numbers pick one of the corners or cells that there are at the time.
type Step = insert(Small) | reverse_insert(u8) | slide_out(u8, u8)
type Steps = List<Step> where it.size <= 200
type Ranks = List<Small> where it.size <= 200

// Values are compared as they print, since `==` can't tell one tag from another.
fn expect_edits_match_the_model<T: Ordered + Copy + Owned + Shown>(
  start: [Small],
  steps: [Step],
  value_of: fn(Int) -> T,
) {
  var tableau = Tableau<T>.new(), rows = List<List<Int>>()
  for serial, step in start.map(rank => Step.insert(rank)) + steps {
    before = copy rows
    match step {
      :insert(rank) => {
        key = key_of(rank, serial)
        (row, column) = model.insert(edit rows, key)
        expect tableau.insert(value_of(key)) == at(row, column)
      }
      :reverse_insert(pick) => if rows.size > 0 {
        corners = tableau.corners()
        corner = corners[Int(pick) % corners.size]
        key = model.reverse_insert(edit rows, corner.row)
        expect "{tableau.reverse_insert(corner)}" == "{value_of(key)}"

        var restored = ranks_in(rows)
        _ = model.insert(edit restored, rank_of(key))
        expect restored == ranks_in(before)
      }
      :slide_out(row_pick, column_pick) => if rows.size > 0 {
        row = Int(row_pick) % rows.size
        column = Int(column_pick) % rows[row].size
        key = rows[row][column]
        vacated = model.slide_out(edit rows, row, column)
        removal = tableau.slide_out(at(row, column)) else panic("the cell has a value")
        expect "{removal.value}" == "{value_of(key)}"
        expect removal.vacated == at(vacated.0, vacated.1)
        expect model.contents(rows + [[key]]) == model.contents(before)
      }
    }

    if serial + 1 == start.size {
      expect tableau == Tableau.of(start.map(rank => value_of(key_of(rank, 0))))
    }

    if serial + 1 >= start.size {
      expect "{tableau.rows}" == "{rows.map(row => row.map(key => value_of(key)))}"
      expect model.is_tableau(ranks_in(rows)) and tableau.size == model.contents(rows).size
    }
  }
}

test "any mix of edits keeps a tableau" (start: List<Small>, steps: List<Step>) {
  expect_edits_match_the_model(start, steps, rank_of)
}

test "a slide takes the zero that was named, and moves the lower zero in a tie" {
  var zeros = Tableau<F64>.from_rows([[-1.0, 0.0, -0.0], [-0.0]])
  _ = zeros.slide_out(at(0, 0))
  expect zeros.rows == [[0.0, 0.0, 0.0]] and signs(zeros.rows[0]) == "-+-"
  expect zeros.slide_out(at(0, 1))?.value.bits() == 0
  expect zeros.rows == [[0.0, 0.0]] and signs(zeros.rows[0]) == "--"
}

test "a reverse insertion returns the rightmost zero" {
  var zeros = Tableau<F64>.from_rows([[-0.0, -0.0, 0.0, 1.0], [1.0]])
  expect zeros.reverse_insert(at(1, 0)).bits() == 0
  expect zeros.rows == [[0.0, 0.0, 1.0, 1.0]] and signs(zeros.rows[0]) == "--++"
}

test "the two zeros can share a row in either order, but not a column" {
  (first, second) = each((0.0, -0.0), (-0.0, 0.0))
  expect signs(Tableau<F64>.from_rows([[first, second]]).rows[0]) == signs([first, second])
  expect Tableau<F64>.from_rows([[first], [second]]) fails :not_greater_than_above(_)
}

test "equal values keep their identity through any mix of edits" (start: Ranks, steps: Steps) {
  expect_edits_match_the_model(start, steps, tagged)
}

test "equal values keep their identity through every removal from every small tableau" {
  for ranks in model.all_sequences(each(1..=5), 3) {
    start = ranks.map(rank => Small(rank))
    for row, size in Tableau.of(ranks).shape() {
      expect_edits_match_the_model(start, [:reverse_insert(u8(row))], tagged)
      for column in 0..size {
        expect_edits_match_the_model(start, [:slide_out(u8(row), u8(column))], tagged)
      }
    }
  }
}

fn random_ranks(size: Size, limit: Int) -> List<Small> {
  random_values(size, limit, seed: 3).map(rank => Small(rank))
}

// These runs of equal values are long enough to reach the binary searches.
test "equal values keep their identity in long rows" {
  var steps = List<Step>()
  for turn in 0..20 {
    steps.extend([
      :reverse_insert(u8(turn)),
      :slide_out(u8(turn), u8(7 * turn)),
      :insert(Small(turn % 6)),
    ])
  }

  expect_edits_match_the_model(random_ranks(400, each(2, 3, 6)), steps, tagged)
}

test "equal values come back from a pair in their places, even in long rows" {
  ranks = random_ranks(each(0, 5, 400), each(2, 3, 6))
  values = List.filled_by(ranks.size, serial => tagged(key_of(ranks[serial], serial)))
  expect "{Pair.of(values).sequence()}" == "{values}"
}

// In each of these types, some values are ordered by their first part and some by their second.
data Version is Ordered { major: Int, label: Text }

fn as_tuple(key: Int) -> (Int, Char) { (rank_of(key) / 2, ['a', 'z'][rank_of(key) % 2]) }

fn as_record(key: Int) -> Version {
  Version { major: rank_of(key) / 2, label: ["alpha", "beta"][rank_of(key) % 2] }
}

fn as_text(key: Int) -> Text { ["", "a", "aa", "ab", "b", "é"][rank_of(key)] }

test "tuples, records and texts follow the rules through any mix of edits" (
  start: Ranks,
  steps: Steps,
) {
  expect_edits_match_the_model(start, steps, as_tuple)
  expect_edits_match_the_model(start, steps, as_record)
  expect_edits_match_the_model(start, steps, as_text)
}
