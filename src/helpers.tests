import time { Date, DayNumber }
import ./garage { Garage }

pub fn date(text: Str) -> Date { Date.read(text) else panic("a test's date is malformed") }
pub fn day(text: Str) -> DayNumber { date(text).day_number() }

pub const example_json: [u8] = embed "../example/garage.json"

pub fn example_garage() -> Garage { garage.parse(example_json) }
