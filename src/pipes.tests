// Runs the real main while one read or write of a pipe fails. test/faults.sh fails real ones.
import exec { Script }
import server/scenarios { read_file }
import ./helpers { convert, writes }
import ./main

with scenarios

// How the library reports an error on a pipe.
type Fault = write_is_closed | read_is_closed | read_is_broken

type FailingNet { fault: Fault, calls_left: Int }

fn FailingNet.is_due(edit self) -> Bool {
  @calls_left -= 1
  @calls_left == 0
}

FailingNet is Net {
  forward listen,
    listen_as,
    accept,
    connect,
    connect_public,
    read,
    write,
    write_pieces,
    write_counted,
    wait_for_any,
    wait_for_close,
    bytes_written,
    unacked_bytes,
    peer_key,
    cancel_on_close,
    shutdown,
    cancel_holder,
    close,
    reset_on_close,
    is_open,
    keep_open,
    attach_to_task

  fn write_some(edit self, pipe: Conn, bytes: [u8]) -> Net.write_some {
    if @fault is :write_is_closed and @is_due() { :closed } else { Net.write_some(pipe, bytes) }
  }

  // The fake's own answer is that the other end has closed, even while it's open.
  fn peek(edit self, pipe: Conn) -> Net.peek {
    if @fault is :write_is_closed and @calls_left == 0 { :quiet } else { Net.peek(pipe) }
  }

  fn read_some(edit self, pipe: Conn, edit into: List<u8>, max_bytes: Int) -> Net.read_some {
    if @fault is :write_is_closed or not @is_due() {
      return Net.read_some(pipe, edit into, max_bytes)
    }

    if @fault is :read_is_closed { :closed } else { :broken }
  }
}

const chain_drawer = """
  feature caps
  format doc
  format mid
  format txt
  converter first
    from doc
    to mid
    cost 1
    loses nothing
    run first
  converter second
    from mid
    to txt
    cost 1
    loses nothing
    run second
  converter lossy
    from doc
    to txt
    cost 9
    loses caps
    run lossy
  """

fn run_with(fault: Fault, call: Int) -> u8 {
  with Net = FailingNet { fault, calls_left: call } { main.main() }
}

test "whichever read or write of a pipe fails, the result is whole, or the file fails" {
  (fault, call) = (each(Fault.all), each(1..=40))
  text = "word ".repeat(40_000)
  files: [(Str, [u8])] = [("drawer", chain_drawer), ("a", "DOC")]
  scenarios.run(() => run_with(fault, call), autostart: false, files: files, () => {
    Exec.register("first", Script { steps: [:stderr("working"), :stdout(text)] })
    Exec.register("second", writes(text))
    result = convert("--from doc a")
    if call == 1 { expect result.exit_code == 1 }
    if call == 40 { expect result.exit_code == 0 }  // So no call was left out.

    if result.exit_code == 0 {
      expect Exec.stdin_of(1) == text and read_file("out/a.txt") == text
    } else {
      expect result.stderr == "readable: a: the system reported an error on a converter's pipe\n"
      expect read_file("out/a.txt") is none
    }

    expect Exec.calls == [["first"], ["second"]]
  })
}
