// The whole animal, sitting with its feet at the origin.
import ../rules/heads { Head, PerHead }
import ./face { Aura, Look }
import ./portraits { Portrait }

// `growth` and `wingspan` run from 0 to 1. The children are drawn inside the belly.
pub view Chimera(looks: PerHead<Look>, growth: F64, wingspan: F64, children: view()) {
  <g class="ink" transform="scale({0.88 + 0.17 * growth})">
    for side in [-1, 1] {
      <g
        class="wing"
        transform="scale({side} 1) translate(66 -104) scale({(0.4 + 0.85 * wingspan).to_fixed(2)})"
      >
        <Wing/>
      </g>
    }
    <Tail/>
    <Limb path="M-38-125Q-112-130-132-205" width={40} color="#efe9f6"/>
    <Limb path="M38-125C100-112 92-165 118-160S140-190 138-215" width={30} color="#6cc786"/>
    <Body/>
    <g transform="translate(0 -76)">children()</g>
    for head in [Head.goat, Head.snake, Head.lion] {
      <MountedHead head={head} look={looks.of(head)} growth={growth}/>
    }
  </g>
}

table neck_end(head: Head) -> Str {
  :goat  => "translate(-142 -226)"
  :lion  => "translate(0 -216)"
  :snake => "translate(144 -226)"
}

view MountedHead(head: Head, look: Look, growth: F64) {
  <g transform={neck_end(head)}>
    <g
      class="head {head.name}"
      data-expression={look.expression.name}
      style.rotate="{look.gaze * 7}deg"
    >
      <Portrait head={head} look={look} growth={growth}/>
      <g transform="translate({if head == :goat { -66 } else { 58 }} -66)">
        <Aura expression={look.expression}/>
      </g>
    </g>
  </g>
}

// A thick line with an outline, for a neck or the tail.
view Limb(path: Str, width: Int, color: Literal) {
  <path d={path} fill="none" stroke-width={width + 7}/>
  <path d={path} fill="none" stroke-width={width} stroke={color}/>
}

view Body() {
  for side in [-1, 1] {
    <g transform="scale({side} 1)">
      <ellipse cx="80" cy="-42" rx="38" ry="40" fill="#efe9f6"/>
      <path d="M92-24h24q16 4 17 24h-41z" fill="#6d5560"/>
      <path d="M117-12l2 12"/>
    </g>
  }
  <path
    d="M0-178C52-178 70-140 84-92C98-38 70-4 0-4S-98-38-84-92C-70-140-52-178 0-178z"
    fill="#f6b84c"
  />
  for side in [-1, 1] {
    <g transform="scale({side} 1)">
      <path
        d="M83-96C90-66 84-42 78-22C94-12 88 6 70 6H50C32 6 32-12 44-20C52-40 56-60 56-80"
        fill="#f6b84c"
      />
      <path d="M55 5v-9M69 5v-9" stroke-width="2.5"/>
    </g>
  }
  <ellipse cy="-76" rx="60" ry="52" fill="#fff0cf"/>
}

view Tail() {
  <g class="tail">
    <Limb path="M90-26C140-8 168-20 166-58" width={11} color="#f6b84c"/>
    <path d="M166-48C142-58 150-84 172-96C170-82 194-62 166-48z" fill="#c9582c"/>
  </g>
}

view Wing() {
  <g class="feathers">
    <path
      d="M0-16C50-56 130-76 196-66C198-44 180-32 162-28C168-8 146 2 126 0C126 20 102 26 84 18C76 38 30 40 0 24z"
      fill="#f6d9e6"
    />
    <path
      d="M162-28q-30 0-56-4M126 0q-26-2-48-12M84 18q-20-4-34-14"
      fill="none"
      stroke-width="2.5"
    />
  </g>
}
