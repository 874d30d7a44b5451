type Pick = Int where 0 <= it <= 3
type Move = add(Pick) | remove(u8) | clear

test "a tally tests just the signals that have events" (moves: List<Move>) {
  numbers: [Size; 4] = [0, 1, 7, 65_535]
  var tally = Tally(4, 65_536), events = List<Size>()
  for move in moves {
    match move {
      :add(pick) => {
        tally.add(numbers[pick])
        events.push(numbers[pick])
      }
      :remove(at) => if events.size > 0 { tally.remove(events.remove(Int(at) % events.size)) }
      :clear => {
        tally.clear()
        events.clear()
      }
    }

    for number in numbers {
      expect tally.all(signal => signal != number) == not events.has(number)
    }
  }
}
