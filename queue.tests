type Move = push(Bool) | pop
type Capacity = Int where 1 <= it <= 4

test "a queue gives out its oldest urgent item, or else its oldest" (
  capacity: Capacity,
  moves: List<Move>,
) {
  var queue = Queue<Int>.new(capacity, takes_urgent: true, blank: 0), list = List<(Int, Bool)>()
  for id, move in moves {
    match move {
      :push(is_urgent) => if not queue.is_full() {
        queue.push(id, is_urgent)
        list.push((id, is_urgent))
      }
      :pop => if not list.is_empty() {
        (next, _) = list.remove(list.find_where(((_, is_urgent)) => is_urgent) else 0)
        expect queue.front() == next and queue.pop() == next
      }
    }

    expect queue.is_empty() == list.is_empty() and queue.is_full() == (list.size == capacity)
  }
}
