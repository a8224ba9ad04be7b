// What walking one road would do to her. It doesn't count rain that isn't shown yet.
import ../journey { Journey }
import ../towns { Town }

// How many stages she'd walk toward a town before refusing, or none if she'd get there.
pub fn stages_before_tiring(journey: Journey, to: Town) -> Int? {
  var ahead = journey.foreseen(), stages = 0
  while not ahead.giraffe.is_tired() {
    ahead.play(:walk(to)) catch _ { return none }
    if ahead.town() == to { return none }
    stages += 1
  }

  stages
}

// Whether her hay would run out on the road to a town. She eats on the days that she rests, too.
pub fn goes_hungry(journey: Journey, to: Town) -> Bool {
  var ahead = journey.foreseen()
  while ahead.town() != to {
    has_hay = ahead.giraffe.hay > 0
    ahead.play(if ahead.giraffe.is_tired() { :rest(:field) } else { :walk(to) }) catch _ {
      return false
    }

    if not has_hay { return true }
  }

  false
}
