// What a Sender's methods can fail with, and how each failure reads.

import ./wire { PacketSize, max_frame_size, max_message_size, min_packet_size_for_messages }

// Two packets would take longer to leave than any frame may wait, so a frame that came just after
// one had begun would be dropped.
pub data LineTooSlow {
  packet_time: Duration,
  max_wait: Duration,
  // The largest that would be accepted at this line_rate and max_wait, if any would.
  largest_packet_size: PacketSize?,
}

LineTooSlow is Shown {
  fn text(self) -> Text {
    problem =
      "a packet takes {@packet_time} on this line, more than half the max_wait of {@max_wait}"
    match @largest_packet_size {
      some(size) => "{problem}; the largest packet_size that would do is {size}"
      none => "{problem}; no packet_size would do"
    }
  }
}

// Why a call wasn't admitted. It's `busy` if the call would push the load or the burst past its
// limit, or the line couldn't keep up with it.
pub type Refusal = busy | no_channel | frames_too_slow

Refusal is Shown {
  fn text(self) -> Text {
    match self {
      :busy => "the call would push the estimated load past load_limit or the burst past "
        + "burst_limit, or the line couldn't keep up with it"
      :no_channel => "every channel has a call, or one that has only just ended or isn't released"
      :frames_too_slow =>
        "this codec's frames couldn't wait for one packet and still go within max_wait"
    }
  }
}

// Why a call keeps its old codec.
pub type ChangeRefusal = call_ended | busy | frames_too_slow

ChangeRefusal is Shown {
  fn text(self) -> Text {
    match self {
      :call_ended => SendError.call_ended.text()
      :busy => "the codec would push the estimated load past load_limit or the burst past "
        + "burst_limit, be more than the line could keep up with, or be too large to send with the "
        + "calls that were admitted with this one"
      :frames_too_slow => Refusal.frames_too_slow.text()
    }
  }
}

pub type SendError = call_ended | frame_too_large

SendError is Shown {
  fn text(self) -> Text {
    match self {
      :call_ended => "the call has ended, or isn't one that this Sender admitted"
      :frame_too_large => "a frame can have at most {max_frame_size} bytes"
    }
  }
}

// Why a message wasn't accepted. One that's refused as `full` can be sent again later.
pub type MessageRefusal = wrong_size | full

MessageRefusal is Shown {
  fn text(self) -> Text {
    match self {
      :wrong_size => "a message has to have from 1 to {max_message_size} bytes and no more than "
        + "max_waiting_bytes, and needs a packet_size of at least {min_packet_size_for_messages}"
      :full => "the message would take the waiting bytes of its kind past max_waiting_bytes"
    }
  }
}
