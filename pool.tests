test "a slot comes back when its last holder lets go, and not before" {
  var pool = Pool<Int>.new(2)
  shared_slot = pool.store(7, holders: 2) else panic("the pool is new")
  other = pool.store(8, holders: 1) else panic("the pool has two slots")
  expect pool.store(9, holders: 1) is none

  pool.release(shared_slot)
  expect pool.free_count == 0 and pool.read(shared_slot, n => n) == 7

  pool.release(shared_slot)
  expect pool.store(9, holders: 1) == shared_slot
  expect pool.read(shared_slot, n => n) == 9 and pool.read(other, n => n) == 8
}

expect Pool<Int>.new(0).free_count == 0
