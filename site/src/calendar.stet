// What day it is for the reader.
import locale
import tab

pub helper calendar() {
  pub var today = locale.local_date(Clock.now())

  // A screen may stay open through a night shift, on a phone that sleeps.
  task keep_today {
    run while tab.visible

    loop {
      @today = locale.local_date(Clock.now())
      await sleep(1m)
    }
  }
}
