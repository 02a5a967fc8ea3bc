// Tells a pipe that the machine has failed from one whose other end is closed. The library reports
// many errors as `:closed`, so that answer is never taken on trust.
import net { Conn, ConnId, Net }

pub data PipeFault {}

// Returns how many of the bytes there was room for, or none if the reader has gone.
pub fn write_some(pipe: ConnId, bytes: [u8]) -> Size? {
  if Net.write_some(pipe, bytes) is :sent(size) { return size }

  // Nothing can be read from this end, so it stays quiet until the other is closed.
  if Net.is_open(pipe) and Net.peek(pipe) is :quiet { fail PipeFault {} }
  none
}

// Notices a read that fails. `Children` would only close that pipe, which cuts its converter off,
// or the output short.
pub data ReadChecker { has_failed: Bool = false }

pub ReadChecker is Net {
  forward listen,
    listen_as,
    accept,
    connect,
    connect_public,
    read,
    write,
    write_pieces,
    write_counted,
    peek,
    write_some,
    wait_for_any,
    wait_for_close,
    bytes_written,
    unacked_bytes,
    peer_key,
    cancel_on_close,
    shutdown,
    cancel_holder,
    close,
    reset_on_close,
    is_open,
    keep_open,
    attach_to_task

  fn read_some(edit self, pipe: Conn, edit into: List<u8>, max_bytes: Int) -> Net.read_some {
    size = into.size
    first = Net.read_some(pipe, edit into, max_bytes)
    if first is :ok(_) { return first }

    // An EIO looks like the end, but only the real end is still there at a second look.
    var more = List<u8>()
    if first is :closed and Net.read_some(pipe, edit more, 1) is :closed { return :closed }

    @has_failed = true
    if into.size != size { panic("a read that fails adds no bytes") }
    :ok(0)  // So the pipe stays open until its converter has been stopped.
  }
}
