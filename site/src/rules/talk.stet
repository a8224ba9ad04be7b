// What the news does to a town once it has arrived.
import ./rumor { Courier, Rumor, Tale, hours_per_day }
import ./towns { Town }

pub type Percent = Int where 0 <= it <= 100

pub const days_building = 4
pub const days_fading = 8
const peak_age = days_building * hours_per_day
const forgotten_age = peak_age + days_fading * hours_per_day

// How much of its force a report has when it's `age` hours old.
fn swell(age: Int) -> Percent {
  if age <= 0 or age >= forgotten_age { return 0 }
  if age <= peak_age { return 100 * age / peak_age }
  100 * (forgotten_age - age) / (forgotten_age - peak_age)
}

pub proof fn builds_and_then_fades(earlier: Int, later: Int) {
  claim if earlier <= later <= 4 * 24 { swell(earlier) <= swell(later) }
  claim if 4 * 24 <= earlier <= later { swell(earlier) >= swell(later) }
  claim swell(0) == 0 and swell(4 * 24) == 100 and swell(12 * 24) == 0
}

// A rumor acts on a town only through this, and has no force there until it has arrived.
fn force(rumor: Rumor, town: Town, hour: Int) -> Percent {
  claim if result > 0 { rumor.arrival(town) is some(heard) and heard < hour }

  swell(rumor.age_in(town, hour) else return 0)
}

// Two peddlers are no louder than one, so only a courier's most stirring report counts.
fn stir(rumors: [Rumor], courier: Courier, town: Town, hour: Int) -> Int {
  claim if has_heard_nothing(rumors, town, hour) { result == 0 }

  courier.loudness * strongest_pull(rumors, courier, town, hour) / 10_000
}

fn strongest_pull(rumors: [Rumor], courier: Courier, town: Town, hour: Int) -> Int {
  claim every rumor in rumors {
    rumor.courier != courier or rumor.tale.pull * force(rumor, town, hour) <= result
  }

  claim result == 0 or any rumor in rumors {
    rumor.courier == courier and rumor.tale.pull * force(rumor, town, hour) == result
  }

  var strongest = 0
  for rumor in rumors {
    if rumor.courier == courier {
      strongest = max(strongest, rumor.tale.pull * force(rumor, town, hour))
    }
  }

  strongest
}

spec fn has_reached(rumor: Rumor, town: Town, hour: Int) -> Bool {
  rumor.arrival(town) is some(heard) and heard <= hour
}

spec fn has_heard_nothing(rumors: [Rumor], town: Town, hour: Int) -> Bool {
  every rumor in rumors { not has_reached(rumor, town, hour) }
}

// The rumors whose couriers have got to a town by this hour.
spec fn arrived(rumors: [Rumor], town: Town, hour: Int) -> [Rumor] {
  rumors.filter(rumor => has_reached(rumor, town, hour))
}

// `excitement` is what's left once `distrust` has been taken off.
pub data Talk { excitement: Percent, distrust: Int, expects: Tale }

pub fn in_town(rumors: [Rumor], town: Town, hour: Int) -> Talk {
  // News that's still on the road makes no difference to a town that has had none.
  claim if has_heard_nothing(rumors, town, hour) {
    result == Talk { excitement: 0, distrust: 0, expects: :plain }
  }

  stirs = Courier.all.map(courier => stir(rumors, courier, town, hour))
  Talk {
    excitement: stirs.sum().clamp(0, 100),
    distrust: stirs.sum(amount => max(0, -amount)),
    expects: tallest_tale(rumors, town, hour),
  }
}

// A town expects the tallest tale that it's still talking about.
fn tallest_tale(rumors: [Rumor], town: Town, hour: Int) -> Tale {
  claim every rumor in rumors {
    force(rumor, town, hour) == 0 or rumor.tale.pull <= result.pull
  }

  claim result == :plain
    or any rumor in rumors { force(rumor, town, hour) > 0 and rumor.tale == result }

  var tallest = Tale.plain
  for rumor in rumors {
    if force(rumor, town, hour) > 0 and rumor.tale.pull > tallest.pull { tallest = rumor.tale }
  }

  tallest
}

pub const staleness_per_day = 2

// A report spoils some of the surprise when it reaches Paris, and more for each day after that.
pub fn spoiled_by(rumor: Rumor, hour: Int) -> Int {
  claim result >= 0

  age = rumor.age_in(:paris, hour) else return 0
  bad_name = max(0, -rumor.courier.loudness) / 2
  rumor.tale.spoils + bad_name + staleness_per_day * (age / hours_per_day)
}

pub fn astonishment(rumors: [Rumor], hour: Int) -> Percent {
  claim if has_heard_nothing(rumors, :paris, hour) { result == 100 }

  max(0, 100 - rumors.sum(rumor => spoiled_by(rumor, hour)))
}

// Whatever a town has heard already, news that's still on the road might as well not have been
// sent.
pub proof fn only_arrived_news_is_talked_of(rumors: [Rumor], town: Town, hour: Int) {
  claim in_town(rumors, town, hour) == in_town(arrived(rumors, town, hour), town, hour)

  prove every courier: Courier {
    stir(rumors, courier, town, hour) == stir(arrived(rumors, town, hour), courier, town, hour)
  } by {
    only_arrived_news_stirs(rumors, courier, town, hour)
  }

  only_arrived_news_is_believed(rumors, town, hour)
}

proof fn only_arrived_news_stirs(rumors: [Rumor], courier: Courier, town: Town, hour: Int) {
  claim strongest_pull(rumors, courier, town, hour)
    == strongest_pull(arrived(rumors, town, hour), courier, town, hour)
}

proof fn only_arrived_news_is_believed(rumors: [Rumor], town: Town, hour: Int) {
  claim tallest_tale(rumors, town, hour) == tallest_tale(arrived(rumors, town, hour), town, hour)
}

pub proof fn only_arrived_news_spoils_the_surprise(rumors: [Rumor], hour: Int) {
  claim astonishment(rumors, hour) == astonishment(arrived(rumors, :paris, hour), hour)
}
