// A voice trunk, which carries many calls over one thin line, and messages in the room that they
// leave.
//
// A Sender and a Receiver carry one direction. Neither reads a clock or touches the line: you pass
// in the time, and move the packets. core/wire.stet describes the format.

pub module

import ./core/channels
import ./core/failures
import ./core/line
import ./core/load
import ./core/receiver
import ./core/sender
import ./core/settings
import ./core/unpacker
import ./core/wire

pub type Sender = sender.Sender
pub type Settings = settings.Settings
pub type Codec = load.Codec
pub type Call = channels.Call
pub type Outcome = sender.Outcome
pub type Counts = line.Counts
pub type MessageKind = wire.MessageKind

pub type Receiver = receiver.Receiver
pub type Arrival = unpacker.Arrival

// The ranges of numbers.
pub type LineRate = settings.LineRate
pub type PacketSize = wire.PacketSize
pub type Session = wire.Session
pub type FrameSize = load.FrameSize
pub type Percent = load.Percent

// The failures.
pub type LineTooSlow = failures.LineTooSlow
pub type Refusal = failures.Refusal
pub type ChangeRefusal = failures.ChangeRefusal
pub type SendError = failures.SendError
pub type MessageRefusal = failures.MessageRefusal
pub type WrongSize = receiver.WrongSize
