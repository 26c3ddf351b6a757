import time { Date, DayNumber }

pub fn date(text: Str) -> Date { Date.read(text) else panic("a test's date is malformed") }
pub fn day(text: Str) -> DayNumber { date(text).day_number() }
