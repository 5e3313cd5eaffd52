// The eyes and the mouth, which all three heads share.

pub type Expression = calm | eager | happy | scared | sulky | asleep

// `gaze` runs from -1 for the left to 1 for the right.
pub data Look { expression: Expression = :calm, gaze: Int = 0, is_talking: Bool = false }

pub view Eyes(look: Look, y: Int, apart: Int, pupil_width: Int = 6, pupil_height: Int = 7) {
  live pupil_scale = match look.expression {
    :scared => 0.55
    :eager => 1.2
    else => 1.0
  }

  for side in [-1, 1] {
    <g transform="translate({side * apart} {y})">
      match look.expression {
        :asleep => <path d="M-10 0q10 9 20 0" fill="none"/>
        :happy => <path d="M-10 4q10-14 20 0" fill="none"/>
        else => <g class="open-eye">
          <ellipse rx="12" ry="13" fill="#fff" stroke-width="2.5"/>
          <g transform="translate({look.gaze * 4} 2) scale({@pupil_scale})" stroke="none">
            <ellipse rx={pupil_width} ry={pupil_height} fill="#38252f"/>
            <circle cx="-2" cy="-2.5" r="2" fill="#fff"/>
          </g>
        </g>
      }
      <g transform="scale({side} 1)">
        match look.expression {
          :sulky => <path class="lid" d="M-13 1a13 14 0 0 1 25-7z"/>
          :scared => <path d="M-8-23q10 0 18 7" fill="none"/>
          else => {}
        }
      </g>
    </g>
  }
}

pub view Mouth(look: Look, y: Int) {
  <g transform="translate(0 {y})">
    if look.is_talking or look.expression == :happy {
      <g class.talking={look.is_talking}>
        <path d="M-13 0q13 3 26 0q-2 17-13 17t-13-17z" fill="#7c2f3e"/>
        <ellipse cy="12" rx="6" ry="3" fill="#f28b95" stroke="none"/>
      </g>
    } else {
      <path d={closed_mouth(look.expression)} fill="none"/>
    }
  </g>
}

table closed_mouth(expression: Expression) -> Str {
  :sulky  => "M-10 8q10-9 20 0"
  :scared => "M-14 6q3.5-6 7 0t7 0t7 0t7 0"
  :asleep => "M-4 5q4 3 8 0"
  :eager  => "M-15 0q15 16 30 0"
  else    => "M-11 2q11 8 22 0"
}

// A sign of the mood, which floats beside a head.
pub view Aura(expression: Expression) {
  <g class="aura">
    match expression {
      :asleep => <path d="M-14 4h10l-10 11h10M2-18h15l-15 17h15" fill="none" stroke="#7f86e0"/>
      :eager => <path d="M0 12C-22-3-9-19 0-7C9-19 22-3 0 12z" fill="#ef5d72" stroke-width="2.5"/>
      :scared => <path d="M0-12q16 22 0 24q-16-2 0-24z" fill="#9fdcf5" stroke-width="2.5"/>
      :sulky => {
        <path
          d="M-15 4a9 9 0 0 1 1-18a13 13 0 0 1 25-2a10 10 0 0 1 4 20z"
          fill="#8b8ba3"
          stroke-width="2.5"
        />
        <path d="M-9 11l-2 6M1 11l-2 6M11 11l-2 6" stroke="#5b8fd0"/>
      }
      else => {}
    }
  </g>
}
