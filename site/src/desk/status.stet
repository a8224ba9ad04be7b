// The figures that a player keeps an eye on.
import ../rules/almanac { last_day }
import ../rules/giraffe { most_fatigue, tired_at }
import ../rules/verdict { astonished_at }
import ../state
import ../words

pub view Status() {
  journey = state.journey
  animal = journey.giraffe
  is_under_way = journey.ending is none
  date_name = if is_under_way { "{words.days(last_day - journey.day)} left" } else { "Date" }

  <dl>
    <Figure id="date" name={date_name}>{almanac.date(journey.day)}</Figure>
    <Figure id="purse" name="Purse">{words.francs(journey.purse)}</Figure>
    <Figure id="hay" name="Hay" is_alarming={is_under_way and animal.hay == 0}>
      {words.bales(animal.hay)}
    </Figure>
    <Figure
      id="fatigue"
      name={if animal.is_tired() { "Tired" } else { "Fatigue" }}
      is_alarming={is_under_way and animal.is_tired()}
    >
      "{animal.fatigue}"
      <Gauge level={animal.fatigue} mark={tired_at} most={most_fatigue}/>
    </Figure>
    <Figure id="astonishment" name="Paris’s astonishment">
      "{journey.astonishment()}%"
      <Gauge level={journey.astonishment()} mark={astonished_at} most={100}/>
    </Figure>
  </dl>
}

view Figure(name: Str, is_alarming: Bool = false, children: view(), ...div) {
  <div class.alarming={is_alarming} ...><dt>{name}</dt><dd>children()</dd></div>
}

// A bar with a tick at the level that matters.
view Gauge(level: Int, mark: Int, most: Int) {
  <span class="gauge" aria-hidden="true">
    <span class="level" style.width="{100 * level / most}%"></span>
    <span class="mark" style.left="{100 * mark / most}%"></span>
  </span>
}
