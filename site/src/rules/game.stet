// A game as it's saved: a seed, the moves that were made and the stops that are left. Everything
// else is worked out by playing those moves again, so not even a save that was edited by hand can
// break a rule.
import json { Json }
import ./itinerary { Itinerary, Revision }
import ./journey { Journey, Move }

pub data Game { seed: Int, moves: List<Move> = [], itinerary: Itinerary = Itinerary() }
pub Game is Json

// The journey just before the move that took up `day`. A move that the rules refuse is passed over.
fn play_again(seed: Int, moves: [Move], day: Int) -> Journey {
  var journey = Journey(seed)
  for move in moves {
    if journey.day == day and move.takes_a_day() and journey.allows(move) { break }
    journey.play(move) catch _ { continue }
  }

  journey
}

// Whatever the day, this has the stops that are left now.
pub fn Game.on_day(self, day: Int) -> Journey {
  var journey = play_again(@seed, @moves, day)
  journey.plan(@itinerary)
  journey
}

pub fn Game.latest(self) -> Journey { @on_day(Int.max_value()) }

// Does nothing if the move is refused. A walk goes on until she arrives, or will go no farther.
pub fn Game.play(edit self, move: Move) {
  claim @seed == old @seed and every i in 0..old @moves.size { @moves.get(i) == old @moves[i] }

  var journey = @latest()
  loop {
    journey.play(move) catch _ { return }
    @moves.push(move)
    @itinerary = journey.itinerary
    if move is not :walk(_) or journey.town() is not none { return }
  }
}

// Planning isn't a move, so it's never taken back, and never hides a purchase that can be.
pub fn Game.plan(edit self, revision: Revision) {
  claim @seed == old @seed and @moves == old @moves

  // It never moves her, or changes the purse, the date or any news.
  spec before = (old self).latest()
  claim @latest().giraffe == before.giraffe and @latest().purse == before.purse
  claim @latest().day == before.day and @latest().rumors == before.rumors

  if @latest().can_plan() { @itinerary.revise(revision) }
}

// A purchase can be taken back until the day is over.
pub fn Game.can_take_back(self) -> Bool { @moves.last() is some(move) and not move.takes_a_day() }

pub fn Game.take_back(edit self) {
  // Only the latest purchase is undone, and never a day.
  claim @seed == old @seed and @itinerary == old @itinerary
  claim if (old @moves).last() is some(:buy_hay(_) | :buy_coat | :hire(_)) {
    @moves == (old @moves)[..old @moves.size - 1]
  } else {
    @moves == old @moves
  }

  if @can_take_back() { _ = @moves.pop() }
}
