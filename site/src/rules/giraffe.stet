// The giraffe and her cart. Only this file can move her, and she won't walk when she's tired.
import json { Json }
import ./roads
import ./towns { Town }

pub const tired_at = 8
pub const most_fatigue = 12
pub const cart_bales = 10
pub const coat_days = 4

// A day without hay adds this much fatigue, and so does a day in the rain without a coat.
pub const hardship = 2

pub type Fatigue = Int where 0 <= it <= most_fatigue
pub type Bales = Int where 0 <= it <= cart_bales
pub type CoatDays = Int where 0 <= it <= coat_days

pub type Place = in_town(Town) | on_road(from: Town, to: Town, walked: Int)

pub fn Place.town(self) -> Town? {
  if self is :in_town(town) { town } else { none }
}

pub table Lodging | label: Str   | cost: Int | relief: Int {
  field           | "Open field" | 0         | 4
  stable          | "Inn stable" | 120       | 7
  orangery        | "Orangery"   | 300       | 12
}

pub Lodging is Json

fn effort(road: roads.Road) -> Int {
  if road.is_steep { 3 } else { 2 }
}

pub type Giraffe {
  pub readonly place: Place,
  pub readonly fatigue: Fatigue,
  pub readonly hay: Bales,
  pub readonly coat: CoatDays,
}
  // Between towns, she's partway along a real road.
  claim if @place is :on_road(from, to, walked) {
    roads.between(from, to) is some(road) and 0 < walked < road.stages
  }

pub fn Giraffe.new() -> Giraffe {
  Giraffe { place: :in_town(:marseille), fatigue: 0, hay: 3, coat: 0 }
}

pub fn Giraffe.is_tired(self) -> Bool { @fatigue >= tired_at }

// What's left of a way of this many stages, which begins with any road that she's on.
pub fn Giraffe.stages_left(self, stages: Int) -> Int {
  if @place is :on_road(_, _, walked) { stages - walked } else { stages }
}

// The road that she'd take toward a town. Once she has set out, she doesn't turn back.
pub fn Giraffe.road_to(self, town: Town) -> roads.Road? {
  claim if @place is :in_town(here) { result == roads.between(here, town) }
  claim if @place is :on_road(_, to, _) { (result is not none) == (to == town) }

  match @place {
    :in_town(here) => roads.between(here, town)
    :on_road(from, to, _) => if to == town { roads.between(from, to) } else { none }
  }
}

pub spec fn is_one_stage_on(before: Place, to: Town, now: Place) -> Bool {
  (from, walked) = match before {
    :in_town(town) => (town, 0)
    :on_road(start, end, stages) => if end == to { (start, stages) } else { return false }
  }

  match now {
    :in_town(town) => town == to and roads.between(from, to)?.stages == walked + 1
    :on_road(start, end, stages) => start == from and end == to and stages == walked + 1
  }
}

// Walks one stage. Every caller has to prove that she isn't tired.
pub fn Giraffe.walk(edit self, to: Town, is_raining: Bool) {
  proved require not @is_tired() and @road_to(to) is not none
  claim is_one_stage_on(old @place, to, @place)
  claim @fatigue >= old @fatigue + 2

  road = @road_to(to) else panic("no road leads there")
  (from, walked) = match @place {
    :in_town(here) => (here, 1)
    :on_road(start, _, before) => (start, before + 1)
  }

  @place = if walked == road.stages { :in_town(to) } else { :on_road(from, to, walked) }
  @pass_day(effort(road), is_raining)
}

// She's shown under cover, so the rain doesn't reach her.
pub fn Giraffe.pose(edit self, strain: Int) { @pass_day(strain, false) }

pub fn Giraffe.rest(edit self, lodging: Lodging, is_raining: Bool) {
  // However poor her keepers are, a rest does no harm, and a dry one does some good.
  claim @fatigue <= old @fatigue
  claim is_raining or @fatigue == 0 or @fatigue < old @fatigue

  @pass_day(-lodging.relief, is_raining and lodging == :field)
}

fn Giraffe.pass_day(edit self, exertion: Int, is_rained_on: Bool) {
  var change = exertion
  if @hay > 0 { @hay -= 1 } else { change += hardship }
  if is_rained_on {
    if @coat > 0 { @coat -= 1 } else { change += hardship }
  }

  @fatigue = (@fatigue + change).clamp(0, most_fatigue)
}

pub fn Giraffe.load_hay(edit self, bales: Bales) { @hay += bales }

pub fn Giraffe.put_on_new_coat(edit self) { @coat = coat_days }
