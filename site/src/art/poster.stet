// The giraffe as each tale has her.
import ../rules/rumor { Tale }
import ./giraffe_figure { GiraffeFigure }

table wording(tale: Tale) -> (Str, Str) {
  :plain     => ("The Giraffe", "A gentle beast, twelve feet high.")
  :tall      => ("Colossal!", "She grazes on weathercocks.")
  :monstrous => ("It Flies!!", "And has eaten a bishop.")
}

pub view Poster(tale: Tale) {
  (headline, boast) = wording(tale)

  <figure class="tone-{tale.name}">
    <strong>{headline}</strong>
    <svg viewBox="-85 -180 200 186" aria-hidden="true">
      match tale {
        :plain => <Keeper/>
        :tall => <Rooftops/>
        :monstrous => <WingsAndFire/>
      }
      <GiraffeFigure/>
      <path class="ground" d="M-80 1h190"/>
    </svg>
    <figcaption>{boast}</figcaption>
  </figure>
}

view Keeper() {
  <path class="ground" d="M56-146Q50-80 66-42"/>
  <circle cx="76" cy="-64" r="7"/>
  <path d="M69-55h14l5 38h-7V0h-4v-17h-2V0h-4v-17h-7z"/>
}

view Rooftops() {
  <path d="M48 0v-18l9-8 9 8v-24l7-30v-10h1v10l7 30v22h16l8 9V0zM-78 0v-12l9-8 9 8v-6l8-7 8 7V0z"/>
  <path
    class="cloud"
    d="M-66-118a9 9 0 0 1 6-16a14 14 0 0 1 27-3a10 10 0 0 1 8 19zM46-104a8 8 0 0 1 8-14a13 13 0 0 1 25-2a9 9 0 0 1 10 16z"
  />
}

view WingsAndFire() {
  <path d="M2-86Q-6-150-34-172Q-36-152-62-152Q-52-134-78-122Q-56-114-62-94Q-40-100-20-78Z"/>
  <path
    class="fire"
    d="M60-147Q80-150 96-170Q95-156 112-156Q100-148 113-138Q98-138 102-118Q82-140 60-147Z"
  />
  <path d="M70 0q-4-16 8-28q12 12 8 28z"/>
  <path class="cloud" d="M77-20h2v4h4v2h-4v9h-2v-9h-4v-2h4z"/>
}
