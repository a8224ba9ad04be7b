// How many come to a showing, what they pay, and how they feel afterward.
import ./box_office { BoxOffice, Price, sous_per_franc }
import ./rumor { Tale }
import ./talk { Percent, Talk }
import ./towns { Town }
import ./wagons { Trip }

// `curiosity` is the percentage who'd come without having heard a word, and `wrath` is a
// percentage of the usual anger.
pub table Temper | label: Str    | curiosity: Int | wrath: Int {
  sober          | "Sober"       | 5              | 100
  curious        | "Curious"     | 20             | 100
  credulous      | "Credulous"   | 5              | 50
  quarrelsome    | "Quarrelsome" | 5              | 160
}

// `refunds` is a percentage of the takings, and `strain` is the fatigue that the day causes.
pub table Mood | label: Str  | refunds: Int | strain: Int {
  delighted    | "Delighted" | 0            | 1
  doubtful     | "Doubtful"  | 0            | 1
  angry        | "Angry"     | 15           | 2
  rioting      | "Rioting"   | 40           | 4
}

table mood_of(anger: Percent) -> Mood {
  0..=14  => :delighted
  15..=29 => :doubtful
  30..=54 => :angry
  else    => :rioting
}

pub data Audience { town: Town, temper: Temper, talk: Talk, is_raining: Bool }

// The percentage of the town who would come if it were free.
fn Audience.interest(self) -> Percent {
  interest = min(100, @temper.curiosity + @talk.excitement * 9 / 10)
  if @is_raining { interest * 2 / 3 } else { interest }
}

// How many would pay this price, counting those who already have.
fn Audience.willing(self, price: Price) -> Int {
  claim 0 <= result <= @town.residents

  interested = @town.residents * @interest() / 100
  interested * max(0, @town.top_price - price) / @town.top_price
}

// People are angry at being lied to, and up to three times as angry if they paid dearly for it.
fn Audience.anger(self, price: Price) -> Percent {
  dearness = 100 * min(price, @town.top_price) / @town.top_price
  min(100, @talk.expects.letdown * @temper.wrath * (100 + 2 * dearness) / 30_000)
}

// The sums are in francs, and `crowd` includes any who came by wagon.
pub data Showing {
  town: Town,
  price: Price,
  crowd: Int,
  anger: Percent,
  mood: Mood,
  takings: Int,
  refunds: Int,
  trip: Trip? = none,
}

pub fn Showing.passengers(self) -> Int { @trip?.passengers else 0 }

pub fn Showing.on_foot(self) -> Int { @crowd - @passengers() }

pub fn Showing.wagon_cost(self) -> Int { @trip?.cost else 0 }

// This is a loss if the wagons cost more than is left after the refunds.
pub fn Showing.profit(self) -> Int { @takings - @refunds - @wagon_cost() }

fn Showing.new(town: Town, price: Price, crowd: Int, anger: Percent, trip: Trip?) -> Showing {
  mood = mood_of(anger)
  takings = crowd * price / sous_per_franc
  Showing { town, price, crowd, anger, mood, takings, refunds: takings * mood.refunds / 100, trip }
}

pub fn Audience.showing(self, box_office: BoxOffice, price: Price) -> Showing {
  claim result.town == @town and result.price == price and result.trip is none
  claim 0 <= result.crowd <= @town.residents - box_office.paid(@town)
  claim result.crowd == max(0, @willing(price) - box_office.paid(@town))
  claim 0 <= result.profit() and result.profit() * 20 <= result.crowd * price
  claim if result.crowd > 0 { result.anger == @anger(price) }
  claim result.mood == mood_of(result.anger) and (result.crowd > 0 or result.anger == 0)
  claim if @talk.expects == :plain { result.mood == :delighted and result.refunds == 0 }

  crowd = box_office.newcomers(@town, @willing(price))
  anger = if crowd == 0 { 0 } else { @anger(price) }
  Showing(@town, price, crowd, anger, none)
}

// This showing, once wagons have brought as many as they hold of the crowd that she'd draw `away`.
// A crowd of nobody has no anger, so it never sets the mood.
pub fn Showing.joined_by(self, away: Showing, cost: Int) -> Showing {
  claim result.town == @town and result.price == @price
  claim result.trip == Trip { town: away.town, cost, passengers: min(away.crowd, 500) }
  claim result.crowd == @crowd + result.passengers()
  claim result.takings == result.crowd * @price / 20
  claim result.refunds == result.takings * result.mood.refunds / 100
  claim result.profit() == result.takings - result.refunds - cost

  trip = Trip { town: away.town, cost, passengers: min(away.crowd, wagons.seats) }
  Showing(@town, @price, @crowd + trip.passengers, max(@anger, away.anger), trip)
}

// The moods are listed from best to worst.
pub proof fn the_worse_mood_wins(
  here: Audience,
  there: Audience,
  box_office: BoxOffice,
  price: Price,
  cost: Int,
) {
  spec home = here.showing(box_office, price)
  spec away = there.showing(box_office, price)
  spec whole = home.joined_by(away, cost)
  claim Int(whole.mood) == max(Int(home.mood), Int(away.mood))
  claim if whole.passengers() == 0 { whole.mood == home.mood }
  claim if whole.on_foot() == 0 { whole.mood == away.mood }
}

pub proof fn excitement_never_shrinks_a_crowd(calm: Audience, excitement: Percent, price: Price) {
  require excitement >= calm.talk.excitement

  spec excited = Audience { ..calm, talk: Talk { ..calm.talk, excitement } }
  claim excited.willing(price) >= calm.willing(price)
}

pub proof fn a_taller_tale_makes_more_anger(modest: Audience, expects: Tale, price: Price) {
  require expects.pull > modest.talk.expects.pull

  spec misled = Audience { ..modest, talk: Talk { ..modest.talk, expects } }
  claim misled.anger(price) > modest.anger(price)
}
