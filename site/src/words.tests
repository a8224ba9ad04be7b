import ./rules/game { Game }
import ./rules/journey { Move }
import ./rules/publicity { Medium }

// The last line of the accounts, when these moves follow a first showing.
fn last_event(moves: [Move]) -> Text {
  journal = Game { seed: 1827, moves: [Move.show(8)] + moves }.latest().journal
  event(journal[moves.size])
}

fn hire(medium: Medium, tale: Tale) -> Move { :hire(Commission { medium, tale }) }

test last_event {
  [:show(8)]                                 => "Nobody in Marseille came."
  [:buy_coat]                                => "Had a very long raincoat made."
  [:rest(:field)]                            => "Rested in a field."
  [:rest(:stable)]                           => "Rested at an inn, with her head in the hayloft."
  [:rest(:orangery)]                         => "Rested among a marquis’s orange trees."
  [hire(:peddler(:nimes), :tall)]            => "Sent a peddler to Nîmes with a tall tale."
  [hire(:peddler_on_route([], :aix), :tall)] => "Sent a peddler along her route to Aix with a tall tale."
  [hire(:gazette, :plain)]                   => "Ran the truth in the gazette."
}

expect last_event([hire(:handbills, :tall), :rest(:field), :show(4)])
  .ends_with("and had expected more.")
