// A tour of the package: a sequence becomes a pair of tableaux, comes back, and is edited.
import tableau { Cell, Pair, Tableau }

fn main() {
  sequence = [4, 1, 5, 3, 7, 2, 3, 6, 1]
  pair = Pair.of(sequence)
  Console.print("Inserting {sequence} gives\n{pair.insertion}")
  Console.print("The insertions ended in this order:\n{pair.recording}")
  Console.print("The longest nondecreasing subsequence has {pair.insertion.row_size(0)} values.")
  earliest = pair.longest(:rising)
  count = pair.count_longest(:rising)
  Console.print("The earliest of {count} is {earliest.values}, at {earliest.positions}.")
  best = pair.best_together(:falling, 2)
  Console.print("The best two falling are {best.map(each => each.values)}.")

  // The rows are all that has to be kept.
  insertion = Tableau.from_rows(pair.insertion.rows)
  recording = Tableau.from_rows(pair.recording.rows)
  recovered = Pair.from_tableaux(insertion, recording).sequence()
  Console.print("The two tableaux give back {recovered}.")

  var edited = Tableau.of(sequence)
  Console.print("The corners are at {edited.corners().map(corner => "{corner}").join("; ")}.")
  landing = edited.insert(2)
  Console.print("\nInserting 2 ends at {landing}:\n{edited}")
  Console.print("Reversing from there returns {edited.reverse_insert(landing)}.")

  if edited.slide_out(Cell { row: 0, column: 1 }) is some(removal) {
    Console.print("\nSliding out the second {removal.value} vacates {removal.vacated}:\n{edited}")
  }
}
