// The time on the reader's device. A screen may be left open through a meeting, or overnight.
import locale
import time

pub var now = Clock.now()
pub live today = locale.local_date(@now) else time.date(@now)

task keep_time {
  loop {
    @now = Clock.now()
    await sleep(10s)
  }
}
