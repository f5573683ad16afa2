// A sequence's pair of tableaux, and the way back.
import tableau { Pair, Tableau, UnorderedValue }
import ./helpers { Small, at, random_values }
import ./model

test "the recording tableau says where each insertion ended" {
  pair = Pair.of([3, 1, 4, 1, 5, 9, 2, 6])
  expect pair.insertion.rows == [[1, 1, 2, 6], [3, 4, 5, 9]]
  expect pair.recording.rows == [[1, 3, 5, 6], [2, 4, 7, 8]]
}

test "an empty pair has nothing to give back" {
  var pair = Pair<Int>.new()
  expect pair.pop() is none and pair.sequence() == [] and pair == Pair<Int>.of([])
}

fn expect_round_trip(values: [Int]) {
  pair = Pair.of(values)
  expect pair.insertion == Tableau.of(values) and model.is_tableau(pair.recording.rows)

  // Nothing but the rows is carried over.
  insertion = Tableau.from_rows(pair.insertion.rows)
  recording = Tableau.from_rows(pair.recording.rows)
  expect Pair.from_tableaux(insertion, recording).sequence() == values
}

test "the two tableaux give back any sequence" (values: List<Int>) { expect_round_trip(values) }

test "the two tableaux give back every short sequence" {
  for values in model.all_sequences(each(0..=6), 4) { expect_round_trip(values) }
}

test "the two tableaux give back a long sequence" {
  expect_round_trip(random_values(2000, each(2, 10, 2000), seed: 2))
}

test "values that are equal but can be told apart come back in their places" {
  values: List<F64> = [0.0, -0.0, 1.0, -1.0, -0.0, 0.0, -1.0]
  expect Pair.of(values).sequence().map(x => x.bits()) == values.map(x => x.bits())
}

test "infinities and zeros have a pair like any other values" {
  far = F64.infinity()
  values: List<F64> = [far, -far, 0.0, far, -0.0]
  pair = Pair.of(values)
  expect pair.insertion.rows == [[-far, 0.0, -0.0], [far, far]]
  expect pair.insertion.rows[0][1..].map(x => x.bits()) == [0, 1 << 63]
  expect pair.recording.rows == [[1, 3, 4], [2, 5]]
  expect pair.sequence().map(x => x.bits()) == values.map(x => x.bits())
  expect pair.longest(:rising).positions == [1, 2, 3] and pair.count_longest(:rising).to_u64() == 2
  expect pair.longest(:falling).positions == [0, 1] and pair.count_longest(:falling).to_u64() == 4
}

type Step = push(Small) | pop

test "a pair behaves like a list" (steps: List<Step>) {
  var pair = Pair<Small>.new(), list = List<Small>()
  for step in steps {
    match step {
      :push(value) => {
        list.push(value)
        landing = pair.push(value)
        expect pair.recording.get(landing) == list.size
      }
      :pop => expect pair.pop() == list.pop()
    }

    expect pair == Pair.of(list) and pair.sequence() == list
  }
}

fn permutations(size: Int) -> List<List<Int>> {
  model.all_sequences(size, size).filter(values => Set.of(values).size == size)
}

test "any tableau and any recording of its shape are the pair of some sequence" {
  recordings = permutations(4).map(values => Pair.of(values).recording)
  for values in model.all_sequences(4, 3) {
    insertion = Tableau.of(values)
    for recording in recordings.filter(each => each.shape() == insertion.shape()) {
      pair = Pair.from_tableaux(insertion, recording)
      expect Pair.of(pair.sequence()) == pair
    }
  }
}

// This is a theorem of Schützenberger's, so it checks the recording without relying on a model.
test "swapping a permutation's two tableaux inverts it" {
  for permutation in permutations(5) {
    pair = Pair.of(permutation.map(value => value + 1))
    inverse = Pair.from_tableaux(pair.recording, pair.insertion).sequence()
    for index, value in permutation { expect inverse[value] == index + 1 }
  }
}

test "tableaux of different shapes aren't a pair" {
  recording = each(Tableau.of([2, 1]), Tableau.of([1]), Tableau.of([1, 2, 3]), Tableau<Int>.new())
  expect Pair.from_tableaux(Tableau.of([5, 6]), recording) fails :different_shapes
}

test "different shapes are reported before wrong numbers" {
  expect Pair.from_tableaux(Tableau.of([5, 6]), Tableau.of([9, 7])) fails :different_shapes
}

test "a recording has to hold each number from 1 to its size once" {
  numbers = each([1, 1, 3], [1, 3, 3], [0, 1, 2], [2, 3, 4], [1, 2, 4], [Int.min_value(), 2, 3])
  expect Pair.from_tableaux(Tableau.of([5, 6, 7]), Tableau.of(numbers)) fails :not_standard
}

expect "{tableau.Mismatch.different_shapes}" == "the two tableaux have different shapes"
expect "{tableau.Mismatch.not_standard}".starts_with("the recording tableau doesn't hold")

test "a refused value isn't recorded" {
  var pair = Pair.of([2.5, 1.5])
  expect pair.push(0.0 / 0.0) fails UnorderedValue {}
  expect pair == Pair.of([2.5, 1.5]) and pair.push(3.5) == at(0, 1)
}
