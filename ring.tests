type Move = push(u8) | remove(u8)
type Capacity = Int where 1 <= it <= 4

test "a ring agrees with a list" (capacity: Capacity, moves: List<Move>) {
  var ring = Ring<u8>.new(capacity, 0), list = List<u8>()
  for move in moves {
    match move {
      :push(item) => if not ring.is_full() {
        ring.push(item)
        list.push(item)
      }
      :remove(pick) => if not list.is_empty() {
        at = Int(pick) % list.size
        expect ring.remove(at) == list.remove(at)
      }
    }

    expect List.filled_by(ring.size, at => ring.get(at)) == list
    expect ring.is_full() == (list.size == capacity)
  }
}
