// Times that tests of every kind share.
import time

// Scenes start on this day too.
pub const monday = Moment.from_seconds(1_803_859_200)  // 2027-03-01 at 00:00 UTC

pub fn moment(text: Str) -> Moment { time.parse(text) else panic("that's a time") }
