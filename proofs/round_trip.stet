// Lemmas that show that an insertion, or a whole sequence of them, can be undone in only one way.
part of tableau

// The rows after an insertion, and the row where it ended, determine the rows before it and its
// value.
internal proof fn insertion_is_one_to_one<T: Exact + Ordered>(
  a: [List<T>],
  x: T,
  b: [List<T>],
  y: T,
) {
  require is_tableau(a), is_tableau(b), x <= x, y <= y
  require identical(inserted(a, x), inserted(b, y)), landing_row(a, x) == landing_row(b, y)
  claim identical(a, b) and identical(x, y)

  if landing_row(a, x) == 0 { return }

  i = spot(a[0], x)
  j = spot(b[0], y)
  insertion_is_one_to_one(a[1..], a[0][i], b[1..], b[0][j])
}

proof fn corner_is_one_to_one<T: Exact>(a: [List<T>], x: T, b: [List<T>], y: T, r: Int) {
  require 0 <= r <= a.size,
    r <= b.size,
    every row in a { row.size > 0 },
    every row in b { row.size > 0 }
  require identical(with_corner(a, r, x), with_corner(b, r, y))
  claim identical(a, b) and identical(x, y)
}

proof fn facts_of_a_sequence<T: Exact + Ordered>(values: [T]) {
  require all_have_order(values)

  spec recording = record_all([], [], values)
  claim is_tableau(insert_all([], values))
  claim recording.size == insert_all([], values).size and cell_count(recording) == values.size
  claim every row in recording {
    row.size > 0 and every n in row { n <= values.size }
  }

  if values.size == 0 { return }
  last = values.size - 1
  facts_of_a_sequence(values[..last])
  insertion_keeps_order(insert_all([], values[..last]), values[last])
  insertion_adds_one(insert_all([], values[..last]), values[last])
}

// No two sequences have the same pair of tableaux.
internal proof fn pairing_is_one_to_one<T: Exact + Ordered>(a: [T], b: [T]) {
  require all_have_order(a), all_have_order(b)
  require identical(insert_all([], a), insert_all([], b)),
    record_all([], [], a) == record_all([], [], b)
  claim identical(a, b)

  facts_of_a_sequence(a)
  facts_of_a_sequence(b)
  if a.size == 0 { return }
  last = a.size - 1
  facts_of_a_sequence(a[..last])
  facts_of_a_sequence(b[..last])

  // The greatest number shows the row in which both of the last insertions ended.
  a_rows = insert_all([], a[..last])
  b_rows = insert_all([], b[..last])
  a_recording = record_all([], [], a[..last])
  b_recording = record_all([], [], b[..last])
  landing = landing_row(a_rows, a[last])
  prove record_all([], [], a)[landing][width(a_recording, landing)] == a.size
  prove landing == landing_row(b_rows, b[last])

  corner_is_one_to_one(a_recording, a.size, b_recording, a.size, landing)
  insertion_is_one_to_one(a_rows, a[last], b_rows, b[last])
  pairing_is_one_to_one(a[..last], b[..last])
  prove identical(a, a[..last] + [a[last]]) and identical(b, b[..last] + [b[last]])
}

// `insert_all` and `record_all` split off the last value, and this splits off the first.
proof fn first_then_rest<T: Exact + Ordered>(
  rows: [List<T>],
  recording: [List<Int>],
  first: T,
  rest: [T],
) {
  spec next_rows = inserted(rows, first)
  spec next_recording = with_corner(recording, landing_row(rows, first), cell_count(recording) + 1)
  claim identical(insert_all(rows, [first] + rest), insert_all(next_rows, rest))
  claim record_all(rows, recording, [first] + rest) == record_all(next_rows, next_recording, rest)

  if rest.size > 0 {
    first_then_rest(rows, recording, first, rest[..rest.size - 1])
  }
}
