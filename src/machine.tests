import ./packing { pack }

test "a load fills its own addresses and no others" {
  var machine = Machine.new()
  machine.write(-2, Word(9))
  machine.write(1, Word(9))
  machine.load(pack([Word(5), Word(-7)]), at: -1)
  expect [-2, -1, 0, 1].map(address => machine.read(address).to_int()) == [9, 5, -7, 9]
  expect machine.counter == 0
}

test "a program can fill all of memory, but no more" {
  var machine = Machine.new()
  machine.load(pack(List.filled_by(6561, index => Word(index - 3280))), at: -3280)
  for address in -3280..=3280 { expect machine.read(address) == Word(address) }

  expect machine.load(pack([Word(1), Word(1)]), at: 3280) fails TooLarge { room: 1 }
  expect machine.read(3280) == Word(3280)
}

test "a program that's rejected isn't loaded in part" {
  var machine = Machine.new()
  good = pack([Word(1), Word(2)])
  expect machine.load(good + [0, 0, 0, 0, 0, 243]) fails PackingError.bad_byte(17)
  expect machine.load(good + [0]) fails PackingError.incomplete_word(12)
  expect machine == Machine.new()
}
