// How much a piece has dried. An amount of drying is a Duration: the time that it would take
// unwrapped, in normal weather.
import json { Json }

pub type Percent = Int where 1 <= it <= 200

pub table Weather | speed: Percent {
  humid           | 60
  normal          | 100
  dry             | 150
}

pub table Wrapping | speed: Percent {
  open             | 100
  loose            | 40
  tight            | 10
}

pub Weather is Json
pub Wrapping is Json

// The studio's air, with a meter of all the drying that it has done. Pieces keep a reading of the
// meter, so a change in the weather edits none of them.
pub data Air { weather: Weather = :normal, since: Moment = Moment.epoch(), meter: Duration = 0s }

fn Air.meter_at(self, when: Moment) -> Duration {
  @meter + max(when - @since, 0s) * @weather.speed / 100
}

pub fn Air.with_weather(self, weather: Weather, now: Moment) -> Air {
  Air { weather, since: max(now, @since), meter: @meter_at(now) }
}

// Returns how much a piece dries in this much time.
pub fn Air.dries(self, wrapping: Wrapping, time: Duration) -> Duration {
  time * @weather.speed / 100 * wrapping.speed / 100
}

// A piece's drying, as it stood when its wrapping last changed.
pub data Drying { wrapping: Wrapping, since: Moment, meter: Duration, amount: Duration }

// Starts to track a piece that has spent `age` in this wrapping and this air's weather.
pub fn Drying.start(wrapping: Wrapping, age: Duration, air: Air, now: Moment) -> Drying {
  Drying { wrapping, since: now, meter: air.meter_at(now), amount: air.dries(wrapping, age) }
}

pub fn Drying.amount_at(self, air: Air, when: Moment) -> Duration {
  @amount + max(air.meter_at(when) - @meter, 0s) * @wrapping.speed / 100
}

pub fn Drying.rewrapped(self, wrapping: Wrapping, air: Air, now: Moment) -> Drying {
  // Changing the wrapping neither loses nor adds any drying.
  claim result.amount_at(air, now) == @amount_at(air, now)

  Drying {
    wrapping,
    since: now,
    meter: max(air.meter_at(now), @meter),
    amount: @amount_at(air, now),
  }
}

// Returns when the piece reaches this amount, if its wrapping and the weather stay as they are. If
// it got there before either last changed, this is the time of that change.
pub fn Drying.reaches(self, amount: Duration, air: Air) -> Moment {
  changed = max(@since, air.since)
  left = max(amount - @amount_at(air, changed), 0s)
  changed + left * 10_000 / (air.weather.speed * @wrapping.speed)
}
