import ./art/meadow { Meadow }
import ./art/props { Prop }
import ./rules/things { Thing }

view Page() {
  <main class="light">
    <h1>"Three Heads, One Stomach"</h1>
    <svg viewBox="0 0 1000 560" role="img" aria-label="Every temptation">
      <Meadow occasion={:breakfast}/>
      for i, thing in Thing.all key i {
        <g transform="translate({110 + i % 7 * 130} {180 + i / 7 * 140})"><Prop thing={thing}/></g>
      }
    </svg>
  </main>
}
