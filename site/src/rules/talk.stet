// What the news does to a town once it has arrived.
import ./rumor { Courier, Rumor, Tale, hours_per_day }
import ./towns { Town }

pub type Percent = Int where 0 <= it <= 100

pub const days_building = 4
pub const days_fading = 8
const peak_age = days_building * hours_per_day
const forgotten_age = peak_age + days_fading * hours_per_day

// How much of its force a report has when it's `age` hours old.
fn swell(age: Int) -> Percent {
  if age <= 0 or age >= forgotten_age { return 0 }
  if age <= peak_age { return 100 * age / peak_age }
  100 * (forgotten_age - age) / (forgotten_age - peak_age)
}

pub proof fn builds_and_then_fades(earlier: Int, later: Int) {
  claim if earlier <= later <= 4 * 24 { swell(earlier) <= swell(later) }
  claim if 4 * 24 <= earlier <= later { swell(earlier) >= swell(later) }
  claim swell(0) == 0 and swell(4 * 24) == 100 and swell(12 * 24) == 0
}

// A rumor acts on a town only through this, and has no force there until it has arrived.
fn force(rumor: Rumor, town: Town, hour: Int) -> Percent {
  claim if result > 0 { rumor.arrival(town) is some(heard) and heard < hour }
  claim if rumor.arrival(town) is some(heard) and heard < hour { result == swell(hour - heard) }

  swell(rumor.age_in(town, hour) else return 0)
}

// The morning on which news that arrives at this hour is strongest.
pub fn keenest_day(heard: Int) -> Int {
  // Its age on other mornings differs by whole days. None is stronger, and no earlier one is equal.
  spec best = result * 24 - heard
  claim every age: Int {
    if (age - best) % 24 == 0 {
      swell(age) < swell(best) or (age >= best and swell(age) == swell(best))
    }
  }

  // It peaks during this day, so the crowds are best on its morning or on the next.
  day = heard.floor_div(hours_per_day) + days_building
  age_then = peak_age - heard.floor_mod(hours_per_day)
  if swell(age_then + hours_per_day) > swell(age_then) { day + 1 } else { day }
}

// Two peddlers are no louder than one, so only a courier's most stirring report counts.
fn stir(rumors: [Rumor], courier: Courier, town: Town, hour: Int) -> Int {
  claim if has_heard_nothing(rumors, town, hour) { result == 0 }

  courier.loudness * strongest_pull(rumors, courier, town, hour) / 10_000
}

fn strongest_pull(rumors: [Rumor], courier: Courier, town: Town, hour: Int) -> Int {
  claim every rumor in rumors {
    rumor.courier != courier or rumor.tale.pull * force(rumor, town, hour) <= result
  }

  claim result == 0 or any rumor in rumors {
    rumor.courier == courier and rumor.tale.pull * force(rumor, town, hour) == result
  }

  var strongest = 0
  for rumor in rumors {
    if rumor.courier == courier {
      strongest = max(strongest, rumor.tale.pull * force(rumor, town, hour))
    }
  }

  strongest
}

spec fn has_reached(rumor: Rumor, town: Town, hour: Int) -> Bool {
  rumor.arrival(town) is some(heard) and heard <= hour
}

spec fn has_heard_nothing(rumors: [Rumor], town: Town, hour: Int) -> Bool {
  every rumor in rumors { not has_reached(rumor, town, hour) }
}

// The rumors whose couriers have got to a town by this hour.
spec fn arrived(rumors: [Rumor], town: Town, hour: Int) -> [Rumor] {
  rumors.filter(rumor => has_reached(rumor, town, hour))
}

// `excitement` is what's left once `distrust` has been taken off.
pub data Talk { excitement: Percent, distrust: Int, expects: Tale }

pub fn in_town(rumors: [Rumor], town: Town, hour: Int) -> Talk {
  // News that's still on the road makes no difference to a town that has had none.
  claim if has_heard_nothing(rumors, town, hour) {
    result == Talk { excitement: 0, distrust: 0, expects: :plain }
  }

  stirs = Courier.all.map(courier => stir(rumors, courier, town, hour))
  Talk {
    excitement: stirs.sum().clamp(0, 100),
    distrust: stirs.sum(amount => max(0, -amount)),
    expects: tallest_tale(rumors, town, hour),
  }
}

// A town expects the tallest tale that it's still talking about.
fn tallest_tale(rumors: [Rumor], town: Town, hour: Int) -> Tale {
  claim every rumor in rumors {
    force(rumor, town, hour) == 0 or rumor.tale.pull <= result.pull
  }

  claim result == :plain
    or any rumor in rumors { force(rumor, town, hour) > 0 and rumor.tale == result }

  var tallest = Tale.plain
  for rumor in rumors {
    if force(rumor, town, hour) > 0 and rumor.tale.pull > tallest.pull { tallest = rumor.tale }
  }

  tallest
}

pub const staleness_per_day = 2

// A report spoils some of the surprise when it reaches Paris, and more for each day after that.
pub fn spoiled_by(rumor: Rumor, hour: Int) -> Int {
  claim if has_reached(rumor, :paris, hour) { result > 0 } else { result == 0 }

  age = rumor.age_in(:paris, hour) else return 0
  bad_name = max(0, -rumor.courier.loudness) / 2
  rumor.tale.spoils + bad_name + staleness_per_day * (age / hours_per_day)
}

pub fn astonishment(rumors: [Rumor], hour: Int) -> Percent {
  claim (result == 100) == has_heard_nothing(rumors, :paris, hour)

  max(0, 100 - rumors.sum(rumor => spoiled_by(rumor, hour)))
}

// Whatever a town has heard already, news that's still on the road might as well not have been
// sent.
pub proof fn only_arrived_news_is_talked_of(rumors: [Rumor], town: Town, hour: Int) {
  claim in_town(rumors, town, hour) == in_town(arrived(rumors, town, hour), town, hour)

  prove every courier: Courier {
    stir(rumors, courier, town, hour) == stir(arrived(rumors, town, hour), courier, town, hour)
  } by {
    only_arrived_news_stirs(rumors, courier, town, hour)
  }

  only_arrived_news_is_believed(rumors, town, hour)
}

proof fn only_arrived_news_stirs(rumors: [Rumor], courier: Courier, town: Town, hour: Int) {
  claim strongest_pull(rumors, courier, town, hour)
    == strongest_pull(arrived(rumors, town, hour), courier, town, hour)
}

proof fn only_arrived_news_is_believed(rumors: [Rumor], town: Town, hour: Int) {
  claim tallest_tale(rumors, town, hour) == tallest_tale(arrived(rumors, town, hour), town, hour)
}

pub proof fn only_arrived_news_spoils_the_surprise(rumors: [Rumor], hour: Int) {
  claim astonishment(rumors, hour) == astonishment(arrived(rumors, :paris, hour), hour)
}

// Of two reports that reach Paris together, a riot costs it more than angry letters do, and they
// cost more than the same tale from anyone else.
pub proof fn bad_news_costs_more(worse: Rumor, better: Rumor, hour: Int) {
  require worse.arrival(:paris) == better.arrival(:paris) and has_reached(worse, :paris, hour)
  require worse.tale == better.tale

  spec costs_more = spoiled_by(worse, hour) > spoiled_by(better, hour)
  claim if worse.courier == :rioters and better.courier != :rioters { costs_more }
  claim if worse.courier == :grumblers and better.courier is not :grumblers | :rioters {
    costs_more
  }
}

pub proof fn a_taller_tale_costs_more(taller: Rumor, modest: Rumor, hour: Int) {
  require taller.arrival(:paris) == modest.arrival(:paris) and has_reached(taller, :paris, hour)
  require taller.courier == modest.courier and taller.tale.pull > modest.tale.pull

  claim spoiled_by(taller, hour) > spoiled_by(modest, hour)
}

// Waiting never brings the surprise back.
pub proof fn paris_never_forgets(rumor: Rumor, earlier: Int, later: Int) {
  require earlier <= later

  claim spoiled_by(rumor, later) >= spoiled_by(rumor, earlier)
  claim if has_reached(rumor, :paris, earlier) and later >= earlier + 24 {
    spoiled_by(rumor, later) > spoiled_by(rumor, earlier)
  }
}

// It's the same report to that town, except that good news may have grown in the telling.
spec fn exaggerates(taller: Rumor, modest: Rumor, town: Town) -> Bool {
  taller.courier == modest.courier
    and taller.arrival(town) == modest.arrival(town)
    and (taller.tale == modest.tale
      or (taller.courier.loudness > 0 and taller.tale.pull > modest.tale.pull))
}

pub proof fn taller_tales_excite_no_less(taller: [Rumor], modest: [Rumor], town: Town, hour: Int) {
  require taller.size == modest.size
  require every i in 0..modest.size { exaggerates(taller[i], modest[i], town) }

  claim in_town(taller, town, hour).excitement >= in_town(modest, town, hour).excitement

  prove every i in 0..modest.size { force(taller[i], town, hour) == force(modest[i], town, hour) }
  prove every courier: Courier {
    stir(taller, courier, town, hour) >= stir(modest, courier, town, hour)
  } by {
    prove strongest_pull(taller, courier, town, hour) >= strongest_pull(modest, courier, town, hour)
  }
}
