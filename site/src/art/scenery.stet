// Backdrops for the scene, which is 700 units wide and has its ground at 0.
import random
import ../rules/towns { Town }

// Each layer is drawn twice, side by side, so that it can scroll forever.
pub view Hills(is_moving: Bool) {
  <g class="far" class.moving={is_moving}>
    for left in [0, 700] {
      <g transform="translate({left} 0)">
        <path
          class="cloud"
          d="M70-138a11 11 0 0 1 14-15a17 17 0 0 1 32 1a10 10 0 0 1 12 14zM560-150a9 9 0 0 1 12-12a14 14 0 0 1 26 0a9 9 0 0 1 10 12z"
        />
        <path class="mountains" d="M0-70Q70-120 150-84T320-88T520-80T701-70V0H0Z"/>
        <path class="hills" d="M0-40Q120-78 240-48T480-50T701-40V0H0Z"/>
      </g>
    }
  </g>
}

pub view Poplars(is_moving: Bool) {
  <g class.moving={is_moving}>
    for left in [0, 700] {
      for x in [40, 82, 250, 470, 515, 560, 650] {
        <g transform="translate({left + x} -14) scale({0.8 + F64(x % 7) / 16.0})">
          <path class="poplar" d="M0-10C-20-16-10-70 0-92C10-70 20-16 0-10V2"/>
        </g>
      }
    }
  </g>
}

data House { x: Int, width: Int, floors: Int, tint: Int }

// A town has the same houses each time that it's drawn.
fn houses(town: Town) -> List<House> {
  var rng = random.new(Int(town)), street = List<House>()
  var x = if town is :marseille | :toulon { 190 } else if town.is_city { -10 } else { 70 }
  while x < (if town.is_city { 700 } else { 610 }) {
    width = 34 + 12 * rng.below(3)
    floors = 1 + rng.below(2) + (if town.is_city { 1 } else { 0 })
    street.push(House { x, width, floors, tint: rng.below(3) })
    x += width
  }

  street
}

pub view Skyline(town: Town) {
  <g class="skyline" class.slate={town.y < 400} transform="translate(0 -14)">
    if town is :marseille | :toulon { <Harbor/> }
    if town.is_city {
      <path
        class="stone"
        d="M560 0v-126h24v32h22v-32h24V0M568-100v-14a4 4 0 0 1 8 0v14zM614-100v-14a4 4 0 0 1 8 0v14zM595-73a8 8 0 1 1 .1 0"
      />
    } else {
      <path class="stone" d="M570 0v-76l12-42 12 42V0M570-76h24M582-60a5 5 0 1 1 .1 0"/>
    }
    for house in houses(town) key house.x { <HouseFront house={house}/> }
  </g>
}

view HouseFront(house: House) {
  height = 8 + 16 * house.floors

  <g transform="translate({house.x} {-height})">
    <rect class="wall-{house.tint}" width={house.width} height={height}/>
    <path class="roof" d="M-2 0l8-12h{house.width - 12}l8 12z"/>
    for floor in 0..house.floors {
      <path class="windows" d="M8 {11 + floor * 16}h{house.width - 14}"/>
    }
  </g>
}

view Harbor() {
  <path class="water" d="M0-30h200V0H0z"/>
  <path
    class="sail"
    d="M78-34v-76M62-100h32q5 12 0 24H62q5-12 0-24M58-72h40q6 15 0 30H58q6-15 0-30M120-34v-62l36 56h-36"
  />
  <path class="hull" d="M40-38l18 4h80l20-5-18 25H54z"/>
}

pub view Rain() {
  <g class="rain">
    for column in 0..40 { <path d="M{column * 20} {-220 - column * 37 % 50}l-60 300"/> }
  </g>
}
