// How a journey is judged. The aim is to arrive rich, with the capital still astonished.
import ./journey { Ending }

pub const rich_at = 4_000
pub const astonished_at = 75

pub type Outcome = triumph | rich_but_stale | poor_but_famous | forgotten | too_late

table outcome(is_rich: Bool, is_astonished: Bool) -> Outcome {
  true  | true  => :triumph
  true  | false => :rich_but_stale
  false | true  => :poor_but_famous
  false | false => :forgotten
}

pub data Verdict { outcome: Outcome, purse: Int, astonishment: Int, score: Int }

pub fn judge(ending: Ending, purse: Int) -> Verdict {
  :presented(astonishment) = ending
    else return Verdict { outcome: :too_late, purse, astonishment: 0, score: 0 }

  Verdict {
    outcome: outcome(purse >= rich_at, astonishment >= astonished_at),
    purse,
    astonishment,
    score: purse * astonishment / 100,
  }
}

expect judge(:presented(75), 4000).outcome == :triumph
expect judge(:presented(74), 4000).outcome == :rich_but_stale
expect judge(:presented(75), 3999).outcome == :poor_but_famous
expect judge(:presented(74), 3999).outcome == :forgotten
expect judge(:presented(75), 4000).score == 3000
expect judge(:too_late, 9000).score == 0
