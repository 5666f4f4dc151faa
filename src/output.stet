// Standard output is buffered, since to write each turn by itself would take longer than to play
// it. But any turn may hang, and be killed, so the text before it can't wait for it to end.
import cores
import system { Stdout }
import tasks

const flush_interval = 100ms

locked port Flushers = cores.Crew<Bool>

// Failing is how `with_threads` is told to stop its other threads.
data Ended { exit_code: u8 }

// Runs `play` while another thread writes out what has been printed. `play` is told whether that
// thread could be started, and if not, has to flush before each turn.
pub fn with_flusher(play: concurrent fn(Bool) -> u8) -> u8 {
  with Flushers = cores.Crew<Bool>.new(max_threads: 1) {
    cores.with_threads(
      Flushers,
      () => fail Ended { exit_code: play(Flushers.start(true)) },
      _ => while tasks.sleep(flush_interval) is :woke { flush() },
    ) catch ended {
      ended.exit_code
    }
  }
}

// Output that's lost is reported when the program ends.
pub fn flush() { _ = Stdout.flush() }
