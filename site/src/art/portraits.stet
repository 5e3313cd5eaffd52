// The three heads, each drawn round the origin. `growth` runs from 0 at hatching to 1.
import math { tau }
import ../rules/heads { Head }
import ./face { Eyes, Look, Mouth }

// Lists of the heads follow the order in which they sit on the body.
pub const left_to_right = [Head.goat, Head.lion, Head.snake]

pub view Portrait(head: Head, look: Look = Look {}, growth: F64 = 0.4) {
  <g class="ink {head.name}">
    match head {
      :lion => <Lion look={look} growth={growth}/>
      :goat => <Goat look={look} growth={growth}/>
      :snake => <Snake look={look} growth={growth}/>
    }
  </g>
}

// A small head, to go beside some text.
pub view Cameo(head: Head, look: Look = Look {}) {
  <svg class="cameo" viewBox="-82 -82 164 164" aria-hidden="true">
    <Portrait head={head} look={look}/>
  </svg>
}

fn scalloped_ring(radius: F64, lobes: Int) -> Text {
  bulge = (radius * 3.5 / F64(lobes)).to_fixed(1)
  var path = "M0 {-radius}"
  for lobe in 1..=lobes {
    angle = tau * F64(lobe) / F64(lobes)
    (x, y) = (radius * angle.sin(), -radius * angle.cos())
    path.add("A{bulge} {bulge} 0 0 1 {x.to_fixed(1)} {y.to_fixed(1)}")
  }

  path
}

view Lion(look: Look, growth: F64) {
  <path d={scalloped_ring(58.0 + 18.0 * growth, 13)} fill="#c9582c"/>
  <path
    d={scalloped_ring(50.0 + 13.0 * growth, 13)}
    fill="#e27a36"
    stroke="none"
    transform="rotate(14)"
  />
  for side in [-1, 1] {
    <circle cx={side * 37} cy="-37" r="15" fill="#f6b84c"/>
    <circle cx={side * 38} cy="-38" r="7" fill="#e8876f" stroke="none"/>
  }
  <path d="M0-46C34-46 52-24 52 4C52 34 28 49 0 49S-52 34-52 4C-52-24-34-46 0-46z" fill="#f6b84c"/>
  <path d="M-14-47q4 12 9 13q1-6 4-7q3 6 9 6q-1-7 5-12" fill="#e27a36"/>
  <ellipse cy="25" rx="26" ry="20" fill="#fff0cf" stroke="none"/>
  <Cheeks y={15} apart={36}/>
  <Eyes look={look} y={-8} apart={21}/>
  <path d="M-8 10q8-4 16 0q-2 8-8 9q-6-1-8-9z" fill="#7c3b3b" stroke-width="2.5"/>
  <path d="M-29 24l-13 0M-28 30l-11 4M29 24l13 0M28 30l11 4" stroke-width="1.5"/>
  <Mouth look={look} y={25}/>
}

view Goat(look: Look, growth: F64) {
  for side in [-1, 1] {
    <g transform="scale({side} 1)">
      <g transform="translate(17 -38) scale({0.5 + 0.6 * growth})">
        <path d="M-11 4C-14-36 14-62 48-48C24-44 14-24 14 8z" fill="#b08a68"/>
        <path d="M-8-16l20 5M1-34l16 10" stroke-width="2"/>
      </g>
      <path d="M34-28C54-34 74-18 77 2C58 8 42-2 35-10z" fill="#efe9f6"/>
      <path d="M45-20q14 0 22 15q-15 0-22-15z" fill="#eeb0bd" stroke="none"/>
    </g>
  }
  <path d="M-15 50q0 {12.0 + 16.0 * growth} 17 {22.0 + 22.0 * growth}Q4 66 15 50z" fill="#b9a6dc"/>
  <path
    d="M0-46C28-46 43-30 43-8C43 12 33 22 30 36C27 52 14 57 0 57S-27 52-30 36C-33 22-43 12-43-8C-43-30-28-46 0-46z"
    fill="#efe9f6"
  />
  <path d="M-16-44q4-12 14-9q10-8 18 9q-2 12-10 10q-5 9-11 0q-10 1-11-10z" fill="#b9a6dc"/>
  <Cheeks y={14} apart={27}/>
  <Eyes look={look} y={-8} apart={20} pupil_width={8} pupil_height={5}/>
  <path d="M-7 21q7-3 14 0q-3 6-7 7q-4-1-7-7z" fill="#e58fa3" stroke-width="2.5"/>
  <Mouth look={look} y={34}/>
}

view Snake(look: Look, growth: F64) {
  <g transform="scale({0.9 + 0.18 * growth})">
    <path
      d="M0-54C46-54 70-22 66 10C62 42 34 58 16 70H-16C-34 58-62 42-66 10C-70-22-46-54 0-54z"
      fill="#2f8f6b"
    />
    <path
      d="M-52 18q6 20 26 32M52 18q-6 20-26 32"
      fill="none"
      stroke="#d9ee9c"
      stroke-width="6"
      stroke-dasharray="1 12"
    />
  </g>
  <path
    d="M0-40C26-40 40-28 44-10C56 18 32 40 0 40S-56 18-44-10C-40-28-26-40 0-40z"
    fill="#6cc786"
  />
  <path d="M0-36l7 8l-7 8l-7-8z" fill="#2f8f6b" stroke="none"/>
  <Cheeks y={12} apart={33}/>
  <Eyes look={look} y={-9} apart={22} pupil_width={4} pupil_height={8}/>
  <path d="M-5 8v1M5 8v1"/>
  if look.expression is :calm | :eager and not look.is_talking {
    <path class="tongue" d="M0 25v19l-6 8m6-8l6 8" fill="none" stroke="#e0445e" stroke-width="4"/>
  }
  <Mouth look={look} y={17}/>
}

view Cheeks(y: Int, apart: Int) {
  for side in [-1, 1] {
    <ellipse cx={side * apart} cy={y} rx="8" ry="5" fill="#f0707a" opacity="0.4" stroke="none"/>
  }
}
