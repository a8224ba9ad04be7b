// The calendar, and what differs from one journey to the next: the weather and each town's temper.
import random
import time
import ./crowd { Temper }
import ./towns { Town }

// Day 0 is 20 May 1827, and the king expects her in eight weeks, by 15 July.
pub const last_day = 56

// How late she'd be if she came to a town on this day, or none if that's in time.
pub fn days_late(day: Int) -> Int? {
  if day > last_day { day - last_day } else { none }
}

const landing = time.Date { year: 1827, month: 5, day: 20 }

const months: List<Text> = [
  "January", "February", "March", "April", "May", "June", "July", "August", "September", "October",
  "November", "December",
]

// With enough stops, a forecast can look years past the deadline.
pub fn date(day: Int) -> Text {
  then = landing.plus_days(day) else panic("no route takes thousands of years")
  text = "{then.day} {months[then.month - 1]}"
  if then.year == landing.year { text } else { "{text} {then.year}" }
}

// The first days are always fine, so that there's time to earn the price of a coat.
const fine_days = 3

pub type Almanac { rainy_days: List<Int>, tempers: List<Temper> }

pub fn Almanac.new(seed: Int) -> Almanac {
  var rng = random.new(seed)
  var rainy_days = List<Int>()
  for day in fine_days..=last_day {
    // Rain comes in spells.
    if rng.chance(if rainy_days.has(day - 1) { 0.55 } else { 0.17 }) { rainy_days.push(day) }
  }

  var tempers = Town.all.map(town => Temper.all[Int(town) % Temper.all.size])
  rng.shuffle(edit tempers)
  Almanac { rainy_days, tempers }
}

pub fn Almanac.is_raining(self, day: Int) -> Bool { @rainy_days.has(day) }

// The page shows the weather for this many days, beginning with today.
pub const forecast_days = 7

// What's known of the weather today. The days that aren't shown yet count as dry.
pub fn Almanac.as_shown(self, today: Int) -> Almanac {
  Almanac { ..self, rainy_days: @rainy_days.filter(day => day < today + forecast_days) }
}

// Every journey passes through the port and the capital, so luck has no say there.
pub fn Almanac.temper(self, town: Town) -> Temper {
  if town is :marseille | :paris { :sober } else { @tempers[Int(town)] }
}
