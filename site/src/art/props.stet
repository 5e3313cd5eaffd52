// A picture of each temptation, which fits a square of 100 round the origin.
import ../rules/things { Thing }

const red = "#dd4b4b"
const pink = "#f7b3c2"
const gold = "#f4c84f"
const cream = "#fff6e0"
const tan = "#d9a566"
const brown = "#94613f"
const green = "#5aa85a"
const lime = "#bfe38a"
const blue = "#6db6e3"
const purple = "#a878d6"
const stone = "#a5a3b5"
const dark = "#4a3845"

pub view Prop(thing: Thing) {
  <g class="ink" data-thing={thing.name}>
    for i, (fill, path) in layers(thing) key i { <path d={path} fill={fill}/> }
  </g>
}

// A picture by itself, to go beside some text.
pub view PropIcon(thing: Thing) {
  <svg class="prop-icon" viewBox="-52 -52 104 104" aria-hidden="true"><Prop thing={thing}/></svg>
}

// Each layer is a fill and an SVG path, from the back to the front.
type Layer = (Literal, Literal)

fn layers(thing: Thing) -> List<Layer> {
  match thing {
    :steak => [
      (cream, "M-44 2v14C-42 40-6 42 8 32S46 26 45 2v-10z"),
      (red, "M-44 2C-44-26-10-34 16-30S52-10 42 4S18 12 6 20S-44 28-44 2z"),
      (cream, "M6-10a11 8 0 1 0 22 0a11 8 0 1 0-22 0"),
      ("none", "M-30-4l10 12M-18-13l11 13"),
    ]
    :fish => [
      ("#4a8fc7", "M20 4L46-18Q38 4 46 26zM-14-16Q0-38 14-12z"),
      (blue, "M-46 4C-28-26 10-26 30 4C10 34-28 34-46 4z"),
      ("none", "M-20-11q9 15 0 30M-30 0v1M-2-4q6 4 0 9M8 3q6 4 0 9"),
    ]
    :cream => [
      (blue, "M-44-2C-42 24-24 32-18 36h36C24 32 42 24 44-2z"),
      (cream, "M-44-2a44 13 0 1 0 88 0a44 13 0 1 0-88 0"),
      ("#fff", "M-20-2C-24-16-10-16-10-22S0-28 2-38C16-28 10-22 14-18S24-10 20-2"),
    ]
    :boot => [
      (brown, "M-34-36H4V-4C18 4 44 2 44 28H-36Q-30 0-34-36z"),
      (tan, "M-38-42H8v12H-38zM22 28q-2-16 6-22q16 5 16 22z"),
      (dark, "M-38 28H46v9H-8l-4-4v6H-38z"),
      ("none", "M-8-20H4M-8-10H4M-2 4l8-7"),
    ]
    :cabbage => [
      (lime, "M-31-4a31 31 0 1 0 62 0a31 31 0 1 0-62 0"),
      (green, "M6 38C-30 42-42 16-44-14C-18-16 4 6 6 38zM-2 38C30 42 44 16 44-12C20-14 0 8-2 38z"),
      ("none", "M-12-30q20 6 20 30M-28 2l16 22M29 4L14 25"),
    ]
    :thistle => [
      (
        green,
        "M0 40L-22 36l4-6l-16-4l6-5l-10-12l20 4l2-6zM0 40L22 36l-4-6l16-4l-6-5l10-12l-20 4l-2-6z",
      ),
      (purple, "M-11-16L-26-38l14 4l2-12l10 10l10-10l2 12l14-4L11-16z"),
      (lime, "M-12-17H12C24 10-24 10-12-17zM0 4V44"),
    ]
    :egg => [
      ("#d9f0ea", "M0-44C22-44 34-10 34 8C34 30 18 40 0 40S-34 30-34 8C-34-10-22-44 0-44z"),
      (blue, "M-18 4a5 5 0 1 0 1 0M10-20a4 4 0 1 0 1 0M13 12a7 7 0 1 0 1 0"),
    ]
    :mouse => [
      ("none", "M30 22C54 20 48-4 40-10S36-30 46-30"),
      (pink, "M-44 20C-24-18 34-30 36 26H-38z"),
      (pink, "M-20-2a14 14 0 1 1 16-2"),
      (red, "M-44 15a4 4 0 1 0 1 0"),
      ("none", "M-25 11v1M8 6h1M20 12h1M2 16h1"),
    ]
    :pepper => [
      (red, "M10-26C6 4-14 22-44 22C-14 50 40 26 38-18z"),
      (green, "M7-24Q14-36 24-33Q24-44 34-46l3 6q-7 2-6 9Q42-26 40-14L30-19l-8 2l-4-7z"),
    ]
    :butterfly => [
      (gold, "M0 2C-46-2-42 52-4 22zM0 2C46-2 42 52 4 22z"),
      (purple, "M0 4C-60 10-58-66-2-14zM0 4C60 10 58-66 2-14z"),
      (cream, "M-26-20a6 6 0 1 0 1 0M26-20a6 6 0 1 0 1 0"),
      (dark, "M0-20Q9 4 0 30Q-9 4 0-20L-9-38L0-20L9-38z"),
    ]
    :yarn => [
      ("none", "M10 32C26 44 50 38 42 22"),
      ("#ef7d93", "M-40 2a34 34 0 1 0 68 0a34 34 0 1 0-68 0"),
      (
        "none",
        "M-30-22Q0-6 8 32M-17-30Q12-12 19 24M0-31Q20-16 26 10M-39 8L-18-13M-33 22L-8-3M-21 32L0 10",
      ),
    ]
    :crag => [
      (stone, "M-48 42L-30-2l10 8L2-44L24-4l8-6L48 42z"),
      ("#fff", "M2-44L17-17L7-21L0-12L-10-17z"),
      ("none", "M-20 6l6 16M24-4L12 16l4 12"),
    ]
    :drum => [
      (red, "M-38-10V28C-30 44 30 44 38 28V-10z"),
      ("none", "M-38-6L-24 35L-12 2L0 39L12 2L24 35L38-6"),
      (cream, "M-38-10a38 13 0 1 0 76 0a38 13 0 1 0-76 0"),
      (gold, "M36-44L8-18M4-22a6 6 0 1 0 1 0"),
    ]
    :pond => [
      (blue, "M-48 22C-48 2-16 4 0 2S48 2 48 22S14 40-4 42S-48 40-48 22z"),
      (green, "M-16 22l12-6C-20 6-44 20-28 28Q-12 33-2 24z"),
      (brown, "M24 14V-20q-8-10 0-22q8 12 0 22M35 16L39-8q-6-10 3-20q6 12-3 20"),
      ("none", "M10 28q5 4 10 0q5 4 10 0"),
    ]
    :flute => [
      (tan, "M-46 32L36-22l9 13L-37 44z"),
      ("none", "M-22 26h1M-10 18h1M2 10h1M23-13l8 12"),
      (dark, "M-26-14V-38l20-6v24c-12 10-14-8 0-4V-38l-20 6V-14c-12 10-14-8 0-4"),
    ]
    :box => [
      (brown, "M-34-8l10-16H24L34-8z"),
      (tan, "M-34-8H34V40H-34zM-34-8L-49-22l12-14l13 12zM34-8L49-22l-12-14l-13 12z"),
      ("none", "M-20 30V12l-6 6m6-6l6 6M4 22H24M10 30H24"),
    ]
    :cave => [
      (stone, "M-48 40L-42-4L-22-32L10-38L38-14L48 40z"),
      (dark, "M-24 40C-28-22 28-22 24 40z"),
      ("none", "M-22-32l4 12M38-14l-10 4M-43 8l9 4"),
    ]
    :haystack => [
      (
        gold,
        "M-46 40C-42-6-24-32-6-36l-4-9l10 7l8-8l-1 10C26-30 42-6 46 40l-14-4l-10 5l-12-4l-12 4l-12-4l-14 4l-6-5z",
      ),
      ("none", "M-12-18l-5 14M10-16l4 14M-26 10l-3 14M-2 6v16M24 10l4 14"),
    ]
    :roof => [
      (cream, "M-34 0H34V42H-34z"),
      (stone, "M16-40H30V-10H16z"),
      (red, "M-48 6L0-38L48 6z"),
      (brown, "M-9 42V22q9-10 18 0V42z"),
      ("none", "M-20-6q5 6 10 0q5 6 10 0q5 6 10 0q5 6 10 0"),
    ]
    :hammock => [
      (brown, "M-48-32h8V42h-8zM40-32h8V42h-8z"),
      (cream, "M-40-20Q0 14 40-20C30 42-30 42-40-20z"),
      (red, "M-36-7Q0 26 36-7L30 6Q0 34-30 6z"),
    ]
    :urn => [
      ("none", "M-16-28C-46-36-46-8-32-4M16-28C46-36 46-8 32-4"),
      ("#d9783f", "M-22-42H22L14-26C46-12 36 20 14 34l6 8H-20l6-8C-36 20-46-12-14-26z"),
      ("none", "M-33 8h10V-4h12V8h11V-4h12V8h11V-4h10"),
    ]
  }
}
