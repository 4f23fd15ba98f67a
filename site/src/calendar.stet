// What day it is for the reader.
import locale
import tab

pub helper calendar() {
  pub var today = locale.local_date(Clock.now())

  // A screen may stay open through a night shift, on a phone that sleeps. Waking on the minute has
  // every part of it start a new day together.
  task keep_today {
    run while tab.visible

    loop {
      now = Clock.now()
      @today = locale.local_date(now)
      await sleep(1m - Duration.from_ms(now.ms().floor_mod(60_000)))
    }
  }
}
