// The hillside where the chimera lives. meadow.css colors it for the time of day.
import ../rules/calendar { Occasion }

pub view Meadow(occasion: Occasion, is_far_below: Bool = false) {
  <g class="meadow {occasion.name}">
    <defs>
      <linearGradient id="sky" x2="0" y2="1">
        <stop class="zenith" offset="0"/>
        <stop class="horizon" offset="0.7"/>
      </linearGradient>
    </defs>
    <rect y="-100" width="1000" height="660" fill="url(#sky)"/>
    <g class="stars">
      for i in 1..=40 {
        <circle cx={i * 383 % 1000} cy={i * i * 37 % 290} r={1 + i % 2}/>
      }
    </g>
    <g class="sun"><circle r="66" opacity="0.25"/><circle r="44"/></g>
    <g class="clouds">
      <path d="M40 130a26 26 0 0 1 30-38a38 38 0 0 1 72-4a24 24 0 0 1 30 42z"/>
      <path d="M770 200a22 22 0 0 1 26-32a32 32 0 0 1 60-4a20 20 0 0 1 26 36z"/>
    </g>
    if is_far_below { <Rainbow/> }
    <Land is_far_below={is_far_below}/>
  </g>
}

view Rainbow() {
  for i, hue in [355, 30, 52, 130, 205, 265] key hue {
    <circle
      cx="500"
      cy="600"
      r={470 - i * 20}
      fill="none"
      stroke="hsl({hue} 85% 72% / 0.6)"
      stroke-width="20"
    />
  }
}

view Land(is_far_below: Bool) {
  <g class.far-below={is_far_below}>
    <path
      class="mountains"
      d="M0 350L110 268l70 48l70-56L390 366l110-50l120 52L770 276l70 50l70-36l90 60V560H0z"
    />
    <path class="hills" d="M0 372Q130 326 320 388T680 384T1000 360V560H0z"/>
    <path
      class="temple"
      d="M856 366v-8h8v-42h-8l48-26l48 26h-8v42h8v8zM875 316v42h12v-42zM898 316v42h12v-42zM921 316v42h12v-42z"
      fill-rule="evenodd"
    />
    <path
      class="cypresses"
      d="M62 392q-30-30 0-124q30 94 0 124M104 386q-22-24 0-88q22 64 0 88M816 384q-20-22 0-80q20 58 0 80"
    />
    <path class="grass" d="M0 424Q500 368 1000 424V560H0z"/>
    <ellipse class="clearing" cx="500" cy="488" rx="370" ry="68"/>
    for (x, y) in [(40, 470), (96, 530), (150, 436), (866, 440), (912, 526), (958, 470)] key x {
      <path class="tuft" d="M{x} {y}l-7-12m7 12v-17m0 17l8-12"/>
      <circle class="flower" cx={x} cy={y - 20} r="5"/>
    }
  </g>
}
