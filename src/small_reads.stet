// Has each read from a socket take only a little. Otherwise a caller that sends ahead makes its
// connection's buffer grow to 64 KB, and a task of that size is stopped when memory is short. The
// listener has no setting for this.
import net { Conn }

const max_read_size = 4096

pub data SmallReads {}

pub SmallReads is Net {
  fn read(self, socket: Conn, edit into: List<u8>, max_bytes: Int) -> Net.read {
    Net.read(socket, edit into, min(max_bytes, max_read_size))
  }

  fn read_some(self, socket: Conn, edit into: List<u8>, max_bytes: Int) -> Net.read_some {
    Net.read_some(socket, edit into, min(max_bytes, max_read_size))
  }

  forward listen, listen_as, accept, connect, connect_public, peer_key
  forward write, write_pieces, write_counted, write_some, bytes_written, unacked_bytes
  forward peek, wait_for_any, wait_for_close, is_open, keep_open, attach_to_task
  forward cancel_on_close, cancel_holder, shutdown, close, reset_on_close
}
