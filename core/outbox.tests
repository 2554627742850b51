import ./plain { MessageSize, Post }

fn Outbox.next(edit self, size: Size) -> List<u8> {
  var room = List.filled(size, u8(0xee))
  _ = @fill(edit room)
  room
}

test "the format of pieces, worked by hand" {
  var outbox = Outbox.new()
  outbox.push(:ordinary, [10, 11, 12, 13])
  outbox.push(:ordinary, [20])
  expect outbox.next(3) == [0, 0, 0]
  expect outbox.next(5) == [0, 0x40, 2, 10, 11]

  // The urgent one waits for the one that has begun, and not for the other.
  outbox.push(:urgent, [30, 31])
  expect outbox.next(4) == [0, 0x00, 1, 12]
  expect outbox.next(12) == [0, 0x20, 1, 13, 0, 0xe0, 2, 30, 31, 0, 0, 0]
  expect outbox.next(8) == [0, 0x60, 1, 20, 0, 0, 0, 0]
  expect outbox.is_empty()
}

test "the largest message can be one piece" {
  var outbox = Outbox.new()
  outbox.push(:urgent, [u8(7); 1500])
  expect outbox.next(1504) == concat([[u8(0), 0xe5, 0xdc], [u8(7); 1500], [u8(0)]])
}

type Few = Int where 1 <= it <= 30
type Step = push(MessageKind, MessageSize) | push_few(MessageKind, Few) | fill(u16) | fill_few(Few)

test "cutting matches the plain version" (steps: List<Step>) {
  var outbox = Outbox.new(), post = Post {}
  for number, step in steps {
    match step {
      :push(kind, size) => push_both(edit outbox, edit post, plain.message_of(number, kind, size))
      :push_few(kind, size) =>
        push_both(edit outbox, edit post, plain.message_of(number, kind, size))
      :fill(size) => fill_both(edit outbox, edit post, size)
      :fill_few(size) => fill_both(edit outbox, edit post, size)
    }

    expect outbox.is_empty() == post.waiting.is_empty()
    for kind in MessageKind.all {
      expect outbox.waiting_bytes(kind) == post.waiting_bytes(kind)
    }
  }
}

fn push_both(edit outbox: Outbox, edit post: Post, message: plain.Message) {
  outbox.push(message.kind, message.bytes)
  post.waiting.push(message)
}

fn fill_both(edit outbox: Outbox, edit post: Post, size: Size) {
  var room = List.filled(size, u8(0xee)), expected = post.pieces_for(size)
  expect outbox.fill(edit room) == expected.size
  expected.grow_to(size, 0)
  expect room == expected
}
