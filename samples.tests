import ./src/keys { KeyCode, Locks }

test "the samples differ where the keyboards do" {
  typed =
    [us(), german(), french(), russian()].map(sample => sample.symbol(:semicolon, :plain, Locks {}))
  expect typed == [:text(";"), :text("ö"), :text("m"), :text("ж")]
}

test "the US sample agrees with the table of keys" {
  sample = us()
  for key in KeyCode.all.filter(key => not key.qwerty.is_empty()) {
    expect sample.symbol(key, :plain, Locks {}) == :text(key.qwerty[..1])
    expect sample.symbol(key, :shift, Locks {}) == :text(key.qwerty[1..])
  }
}
