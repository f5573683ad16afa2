// The Robinson-Schensted correspondence, between a sequence and a pair of tableaux.
part of tableau

// A sequence, held as two tableaux of one shape. `insertion` has its values, and `recording` has
// the number n in the cell where the nth insertion ended, counting from 1.
pub type Pair<T: Ordered> {
  pub readonly insertion: Tableau<T>,
  pub readonly recording: Tableau<Int>,
}
  claim every pub method {
    if (old self).is_valid() { @is_valid() }
  }

// Why two tableaux aren't the pair of any sequence.
pub type Mismatch = different_shapes | not_standard

Mismatch is Shown {
  fn text(self) -> Text {
    match self {
      :different_shapes => "the two tableaux have different shapes"
      :not_standard => "the recording tableau doesn't hold each number from 1 to its size once"
    }
  }
}

// Makes the pair of the empty sequence.
pub fn Pair.new() -> Pair<T> {
  claim result.is_valid() and result.stands_for([])

  Pair { insertion: Tableau.new(), recording: Tableau.new() }
}

// Makes the pair of a sequence.
pub fn Pair.of<T: Ordered + Copy>(values: [T]) -> Pair<T> fails UnorderedValue {
  claim never panics
  claim terminates
  claim succeeds == all_have_order(values)
  claim if succeeds { result.is_valid() and result.stands_for(values) }
  claim if succeeds {
    is_longest_nondecreasing(values, width(result.insertion.rows, 0))
  }

  var pair = Pair<T>.new()
  for done, value in values {
    invariant pair.is_valid() and pair.stands_for(values[..done])
    invariant pair.insertion.size == done and pair.recording.size == done

    pair.push(value)
  }

  proof first_row_is_longest(values)
  pair
}

// Joins two tableaux of one shape. The second has to hold each number from 1 to its size once.
pub fn Pair.from_tableaux(take insertion: Tableau<T>, take recording: Tableau<Int>) -> Pair<T>
    fails Mismatch {
  claim never panics
  claim succeeds
    == (same_shape((old insertion).rows, (old recording).rows)
      and is_standard((old recording).rows))
  claim (fails :different_shapes) == not same_shape((old insertion).rows, (old recording).rows)
  claim if succeeds {
    identical(result.insertion, old insertion) and identical(result.recording, old recording)
  }

  claim if succeeds and (old insertion).is_valid() and (old recording).is_valid() {
    result.is_valid()
  }

  if insertion.shape() != recording.shape() { fail :different_shapes }
  if not counts_from_one(recording.rows) { fail :not_standard }
  Pair { insertion, recording }
}

fn counts_from_one(rows: [List<Int>]) -> Bool {
  claim result == is_standard(rows)

  var numbers = List<Int>()
  for done, row in rows {
    invariant numbers.size == cell_count(rows[..done])
    invariant every n: Int { numbers.count_of(n) == copies(rows[..done], n) }

    numbers.extend(row)
  }

  numbers.sort()
  proof sorted_counting(numbers)
  for index, number in numbers {
    if number != index + 1 { return false }
  }

  true
}

// Adds a value to the end of the sequence, and returns the cell that both tableaux gained.
pub fn Pair.push(edit self, take value: T) -> ignorable Cell fails UnorderedValue {
  spec was_valid = (old self).is_valid()

  claim terminates
  claim fails == (old value != old value)
  claim if fails { identical(self, old self) }
  claim if was_valid and succeeds {
    is_next_pair(old self, old value, self)
      and has_one_more_cell(@recording.rows, old @recording.rows, result)
  }

  landing = @insertion.insert(value)
  proof if was_valid { recording_stays_standard(@recording.rows, landing.row) }
  if landing.row == @recording.rows.size { @recording.rows.push([]) }
  @recording.rows[landing.row].push(@recording.size + 1)
  @recording.size = Size.of(@recording.size + 1) else too_many_values()
  prove if was_valid {
    @recording.rows == with_corner(old @recording.rows, landing.row, @recording.size)
  }

  landing
}

// Takes the last value off the sequence, or returns none if it's empty.
pub fn Pair.pop(edit self) -> T? {
  spec was_valid = (old self).is_valid()

  claim terminates
  claim (result is none) == (old @recording.size == 0)
  claim if result is none { identical(self, old self) }
  claim if was_valid and result is some(value) { is_next_pair(self, value, old self) }

  if @recording.size == 0 { return none }
  row = row_of_greatest(@recording)
    else panic("the greatest number of a recording tableau ends a row")

  proof if was_valid { erasing_stays_standard(@recording.rows, row) }
  prove if was_valid { ends_in_corner(@insertion.rows, row) }
  _ = pop_corner(edit @recording.rows, row)
  @recording.size -= 1
  value = @insertion.bump_up(row)
  proof insertion_adds_one(@insertion.rows, value)
  value
}

// Returns the row in which the last insertion ended.
fn row_of_greatest(recording: Tableau<Int>) -> Int? {
  require recording.size > 0

  spec is_recording = recording.is_valid() and is_standard(recording.rows)
  claim if is_recording {
    result is some(row)
      and ends_in_corner(recording.rows, row)
      and recording.rows[row].last() == recording.size
  } by {
    if result is some(row) { erasing_stays_standard(recording.rows, row) }
  }

  proof if is_recording { greatest_ends_a_row(recording.rows) }
  recording.rows.find_where(numbers => numbers.last() == recording.size)
}

// Returns the sequence that the pair stands for.
pub fn Pair.sequence<T: Ordered + Copy>(self) -> List<T> {
  claim terminates
  claim if @is_valid() { @stands_for(result) }

  var rest = copy self, values = List<T>()
  while rest.pop() is some(value) {
    invariant if @is_valid() { rest.is_valid() }
    invariant if @is_valid() {
      all_have_order(values)
        and identical(@insertion.rows, insert_all(rest.insertion.rows, values.reversed()))
        and @recording.rows
          == record_all(rest.insertion.rows, rest.recording.rows, values.reversed())
    }

    decreases rest.recording.size

    proof first_then_rest(rest.insertion.rows, rest.recording.rows, value, values.reversed())
    prove identical((values + [value]).reversed(), [value] + values.reversed())
    values.push(value)
  }

  prove if @is_valid() { rest.recording.rows.size == 0 }
  values.reverse()
  values
}
