import time { Date }
import ./calendar { Day }

pub fn date(text: Str) -> Date { Date.parse(text) else panic("a test's dates are valid") }

pub fn day(text: Str) -> Day { date(text).day_number() }
