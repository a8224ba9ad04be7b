test on_offer {
  :marseille     => [(:aix, 60), (:arles, 120), (:toulon, 120)]
  :lyon          => [(:saint_etienne, 120), (:roanne, 120)]
  :fontainebleau => [(:orleans, 120)]
  :paris         => []
}

// Lyon's road is too long, and no road leads from a town to itself.
expect [Town.valence, :lyon, :grenoble].map(to => cost(:grenoble, to)) == [120, none, none]

// That's two roads.
expect cost(:arles, :aix) is none
