// Clearing up after a signal. The first one cancels the run, as main arranges.
import sockets
import tasks

// A second Ctrl-C would otherwise end the program at once, before `clear_up` has finished.
pub fn despite_ctrl_c<E>(clear_up: fn() fails E) {
  if tasks.is_canceled() { sockets.ignore_signals([:int], clear_up) } else { clear_up() }
}
