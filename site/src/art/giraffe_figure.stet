// The giraffe faces right, with her feet at the origin, and is 170 units tall.
pub view GiraffeFigure(is_walking: Bool = false, is_lying: Bool = false, wears_coat: Bool = false) {
  <g class="giraffe" class.walking={is_walking} class.lying={is_lying}>
    if is_lying {
      <path class="hide" d="M-30-7h34q4 4 0 7h-34zM8-7h34q5 4 0 7h-34z"/>
    } else {
      <Leg x={-17} is_far={true}/>
      <Leg x={13} is_far={true}/>
      <Leg x={-24} is_far={false}/>
      <Leg x={20} is_far={false}/>
    }
    <g transform="translate(0 {if is_lying { 52 } else { 0 }})">
      <path class="line" d="M-29-73q-7 8-7 24"/>
      <path class="dark" d="M-36-52q-4 8 0 13q4-5 0-13z"/>
      <path class="mane" d="M3-91C15-104 27-128 34-152"/>
      <path class="hide" d={body}/>
      <path class="spots" d={spots}/>
      if wears_coat { <path class="coat" d={coat}/> }
      <Head is_asleep={is_lying}/>
    </g>
  </g>
}

const body = """
  M-30-66C-32-78-22-83-8-86Q0-88 5-91C16-104 28-128 35-153L44-149C40-124 33-98 29-80
  C29-70 27-61 18-58C4-54-18-55-26-58Z
  """

const spots = """
  M-26-75l7-4 4 5-3 6-7-1zM-14-81l8-2 3 6-5 5-5-2zM-24-66l7 1 1 6-8-1zM-14-70l7 1 2 7-8 3-2-6z
  M-1-85l7-3 5 6-4 6-7-1zM-4-72l9-1 3 6-4 7-6-1zM10-75l5-6 7 3-1 8-8 1zM10-65l9-2 3 5-11 4z
  M10-93l6-7 6 4-2 8-6 2zM22-85l3-9 5 1-3 12zM19-104l5-8 8 3-3 9-4 0zM26-116l4-9 6 2-2 10z
  M31-129l3-8 6 2-2 9zM35-140l2-6 4 1-1 7z
  """

const coat = """
  M-32-64C-34-80-22-85-8-88Q-1-90 3-93C12-103 21-118 26-131L41-126C37-106 32-92 31-80
  Q31-64 25-55Q-4-49-31-55Z
  """

// A giraffe swings both legs on one side together.
view Leg(x: Int, is_far: Bool) {
  <g transform="translate({x} -64)">
    <g class="leg" class.far={is_far}>
      <path class="hide" d="M-6 0Q-4 20-2.5 30L-3 35-2 60H2L2.5 35 3 31Q4 18 6 0Z"/>
      <path class="dark" d="M-2.5 59h5l1.5 5h-7z"/>
    </g>
  </g>
}

view Head(is_asleep: Bool) {
  <path class="line" d="M38-159l-2-8M43-160l-1-8"/>
  <circle class="dark" cx="36" cy="-168" r="1.8"/>
  <circle class="dark" cx="42" cy="-169" r="1.8"/>
  <path
    class="hide"
    d="M33-153C34-161 43-163 48-159L61-151C64-148 61-144 57-145L42-145Q35-147 33-153Z"
  />
  <path class="hide" d="M36-155q-5-7-11-5q3 7 11 5z"/>
  <circle class="dark" cx="59" cy="-149" r="0.8"/>
  if is_asleep {
    <path class="line" d="M43-155q2 2.5 5 1"/>
  } else {
    <circle class="dark" cx="45" cy="-154.5" r="1.7"/>
  }
}
