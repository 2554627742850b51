# trunk

A voice trunk that packs tiny frames from many calls into shared packets of one size, leaves out
silence, and admits a new call only when there is room.
