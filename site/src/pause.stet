// After a verdict, the next question appears under the same finger. The stage pauses, so that a
// double tap doesn't answer that one too.

const key_pause = 300ms
const tap_pause = 700ms  // Longer than a slow double click's half second, and well under a second.

pub var takes_keys = true
pub var takes_taps = true

pub action begin() {
  restart if running

  (@takes_keys, @takes_taps) = (false, false)
  await sleep(key_pause)
  @takes_keys = true
  await sleep(tap_pause - key_pause)
  @takes_taps = true
}
