// The keeper, his cart and the crowd.
import random
import ../rules/crowd { Mood }

pub view Keeper() {
  <g transform="translate(408 4)">
    <path class="robe" d="M-5-40h10l5 34H5V0H2v-6h-4V0h-3v-6h-5z"/>
    <circle class="keeper" cy="-45" r="5"/>
    <path class="turban" d="M-6-47q6-13 12 0z"/>
  </g>
}

pub view HayCart(bales: Int) {
  <g transform="translate(176 2)">
    for bale in 0..bales {
      <rect
        class="bale"
        x={bale % 4 * 14 + bale / 8 * 14}
        y={-30 - bale / 4 * 10}
        width="14"
        height="10"
        rx="2"
      />
    }
    <path class="timber" d="M-3-19h90M28-26V0M15-13h26M28 0a13 13 0 1 1 .1 0"/>
    <path class="cow" d="M70 0v-24q0-6 8-6h24l5-5 3 3 8 9-3 4-10-2-2 8V0h-4v-12H76L74 0z"/>
    <path class="patch" d="M80-29q2 12 12 7l2-7zM104-31l7 1-3 8z"/>
  </g>
}

const people_per_figure = 40
const most_figures = 150

data Onlooker { key id: Int, x: Int, y: Int }

// They stand on both sides of her, and a larger crowd spreads farther out.
fn onlookers(crowd: Int) -> List<Onlooker> {
  var rng = random.new(1)
  var standing = List.filled_by(min(most_figures, crowd.ceil_div(people_per_figure)), id => {
    distance = 78 + rng.below(min(270, 90 + id * 6))
    Onlooker {
      id,
      x: if id % 2 == 0 { 360 + distance } else { 370 - distance },
      y: 2 + rng.below(21),
    }
  })

  standing.sort_by(onlooker => onlooker.y)
  standing
}

// `mood` is none while they're still waiting to see her.
pub view Crowd(size: Int, mood: Mood?) {
  <g
    class="crowd"
    class.cheering={mood == :delighted}
    class.furious={mood is some(:angry | :rioting)}
  >
    for onlooker in onlookers(size) {
      <g transform="translate({onlooker.x} {onlooker.y})"><Figure id={onlooker.id} mood={mood}/></g>
    }
  </g>
}

view Figure(id: Int, mood: Mood?) {
  wears_bonnet = id % 3 == 0

  <g class="onlooker clothes-{id % 5}" style.animation-delay="{id * 130 % 700}ms">
    if mood == :rioting and id % 4 < 2 { <path class="pitchfork" d="M8-12v-42M4-54v7h8v-7"/> }
    if mood is some(:delighted | :angry | :rioting) { <path class="arm" d="M3-23l6-10"/> }
    <path
      d={
        if wears_bonnet {
          "M-3-26h6l1 8 5 18H-9l5-18z"
        } else {
          "M-5-26h10l1 15H4V0H1v-10h-2V0h-3v-11h-2z"
        }
      }
    />
    <circle class="face" cy="-30" r="4.2"/>
    if wears_bonnet {
      <path d="M-6-29a6 7 0 1 1 12 0q-6-7-12 0"/>
    } else {
      <path class="hat" d="M-6-32v-1.5h2.5v-7h7v7H6v1.5z"/>
    }
  </g>
}
