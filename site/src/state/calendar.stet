// The date where the clerk is.
import locale
import time { Date }

pub var today = local_date()

// This asks the clock, where `today` can be up to a minute behind.
pub fn local_date() -> Date { locale.local_date(Clock.now()) else time.date(Clock.now()) }

// A certificate can lapse while the page stays open overnight.
task follow_the_date {
  loop {
    await sleep(1m)
    if local_date() != @today { @today = local_date() }
  }
}
