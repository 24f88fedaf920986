test "every key is found by its code" {
  for key in KeyCode.all { expect KeyCode.from_code(key.code) == key }
  expect KeyCode.from_code("keya") is none
}

test "only the lock keys change a lock, and a second press undoes the first" (locks: Locks) {
  for key in KeyCode.all {
    expect (locks.after(key) != locks) == (key.kind == :lock)
    expect locks.after(key).after(key) == locks
  }
}
