test "a channel is reused only once it's both released and drained" {
  now = Clock.monotonic()
  var pool = Pool.new(3)
  first = pool.start(0, now) else panic("there's a channel")
  pool.release(first)
  expect pool.is_talking(first)
  pool.hang_up(first, now + 5ms)
  expect not pool.is_talking(first)
  expect pool.channel_at(now + 1h) == 1
  pool.release(first)
  expect pool.channel_at(now + 4999us) == 1
  expect pool.start(7, now + 5ms) == Call { session: 3, id: 2, channel: 0, first_packet: 7 }
}

fn Pool.channel_at(self, now: MonotonicTime) -> u8? {
  var pool = copy self
  pool.start(0, now)?.channel
}

test "an old call can't end the one that has its channel now" {
  now = Clock.monotonic()
  var pool = Pool.new(3)
  first = pool.start(0, now) else panic("there's a channel")
  pool.hang_up(first, now)
  pool.release(first)
  second = pool.start(0, now) else panic("there's a channel")
  pool.hang_up(first, now)
  expect second.channel == first.channel and pool.is_talking(second) and not pool.is_talking(first)
  pool.hang_up(second, now)
  pool.release(first)
  expect pool.channel_at(now) == 1
}

test "there are 256 channels" {
  now = Clock.monotonic()
  var pool = Pool.new(3)
  for channel in 0..256 { expect pool.start(0, now)?.channel == u8(channel) }
  expect pool.start(0, now) is none
}

test "a call owns only the frames from its first packet on" {
  call = Call { session: 3, id: 4, channel: 9, first_packet: 100 }
  var directory = Directory.new()
  expect directory.open(call) and directory.open(call)
  expect directory.owner(Source { channel: 9, began_in: 100 }) == call
  expect directory.owner(Source { channel: 9, began_in: 99 }) is none
  expect directory.owner(Source { channel: 8, began_in: 100 }) is none
}

test "signals that come late or twice don't bring a call back" {
  first = Call { session: 3, id: 1, channel: 0, first_packet: 0 }
  second = Call { session: 3, id: 2, channel: 0, first_packet: 5 }
  source = Source { channel: 0, began_in: 5 }
  var directory = Directory.new()
  directory.close(first)
  expect not directory.open(first) and directory.owner(source) is none
  expect directory.open(second) and not directory.open(first)
  directory.close(first)
  expect directory.owner(source) == second
}
