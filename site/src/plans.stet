// What the player is looking at and thinking of doing. None of this is saved.
import ./rules/outlook
import ./rules/towns { Town }
import ./state

var chosen_town: Town? = none

// The town whose prospects are shown, and to which a peddler would be sent.
pub live town = @chosen_town else outlook.next_city(state.journey)

pub fn look_at(other: Town) { @chosen_town = other }

live here = state.journey.town()

task look_ahead_on_arrival {
  restart on @here

  if @here == @chosen_town { @chosen_town = none }
}
