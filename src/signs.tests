// The numbers here are written out, since jobs that an earlier version started hold these bytes.

test "each sign keeps its byte" (id: JobId) {
  expect Sign.alive(id).byte() == id % (1 << 61)
  expect Sign.suspended(id).byte() == 0x2000_0000_0000_0000 + id % (1 << 58)
  expect Sign.due(id).byte() == 0x2400_0000_0000_0000 + id % (1 << 58)
  expect Sign.crowded_out(id).byte() == 0x2800_0000_0000_0000 + id % (1 << 58)
  expect Sign.asking_for_turn.byte() == 0x2c00_0000_0000_0000
}

test "each millisecond of a job's timeline keeps its byte" (id: JobId, time: Moment) {
  expect timeline_byte(id, time)
    == 0x3000_0000_0000_0000 + ((id % (1 << 19)) << 41) + time.ms().floor_mod(1 << 40)
}
