@import "stet/look";

@palette { color: #b2432f; gray: warm }

:root {
  --ink: #38252f;
  --paper: #fffaf0;
  --good: #24662f;
  --bad: #ad2a1f;
  --radius: 12px;
  --font-heading: "Iowan Old Style", "Palatino Linotype", Palatino, Georgia, "DejaVu Serif", serif;
  --font-sans: ui-rounded, "Segoe UI", "Liberation Sans", system-ui, sans-serif;
}

html, body, .page { background: #f8edd9; color: var(--ink); }

h1, h2, h3, p { margin: 0; }
h2, h3 { font-family: var(--font-heading); }

/* Each head has a coat, a darker color for text and a lighter one to go behind it. The offset
   keeps the three from blinking and nodding in time. */
.lion { --coat: #f6b84c; --accent: #9c4312; --tint: #ffefcc; --offset: -0.3s; }
.goat { --coat: #efe9f6; --accent: #64479c; --tint: #f0e9fc; --offset: -1.6s; }
.snake { --coat: #6cc786; --accent: #1a6a4b; --tint: #dff5df; --offset: -3.1s; }

/* Every drawing has this outline. */
.ink { stroke: var(--ink); stroke-width: var(--outline, 3.5); stroke-linecap: round; stroke-linejoin: round; }

/* The page narrows in a short window, so that the scene and the basket fit on one screen. */
.page { max-width: clamp(66rem, (100dvh - 310px) * 1.786 + 380px, 92rem); margin: 0 auto; padding: 0 16px 12px; }

.masthead { display: flex; flex-wrap: wrap; align-items: center; justify-content: center; gap: 4px 20px; min-height: 58px; padding: 6px 0; }
.masthead h1 { font-size: 1.3rem; }

.tools { display: flex; }
.tools button { color: var(--ink); }
.tools svg { width: 22px; height: 22px; }

dialog.booklet { width: min(42rem, 100vw - 16px); max-width: none; background: var(--paper); font-size: 0.95rem; }
.booklet > dialog.booklet { margin: auto; }
.booklet > p { margin-bottom: 1rem; }
.booklet > header { display: flex; flex-wrap: nowrap; align-items: center; justify-content: space-between; }
.booklet > header h2 { overflow-wrap: anywhere; }

/* The question before a release. */
dialog[role="alertdialog"] { background: var(--paper); overflow-wrap: anywhere; }
dialog[role="alertdialog"] h2 { margin-bottom: 6px; }

/* The notice of a refused save, whose own button makes the × needless. */
.toast { border: 2px solid var(--bad); font-weight: 600; }
.toast-dismiss { display: none; }

.sheet, .scene, .booklet, dialog[role="alertdialog"] { border: 2px solid var(--ink); border-radius: 18px; }
.sheet { padding: 12px 14px; background: var(--paper); }
.scene { position: relative; overflow: hidden; aspect-ratio: 1000 / 560; container-type: inline-size; }
.scene > svg { position: absolute; width: calc(100% + 1px); max-width: none; height: 100%; }

.game { display: grid; grid-template-columns: minmax(0, 1fr) 330px; gap: 10px; }

@media (max-width: 1000px) {
  .game { grid-template-columns: minmax(0, 1fr); }
}

.panel > header { display: flex; align-items: baseline; justify-content: space-between; margin-bottom: 8px; border-bottom: 2px dotted #e2d2b8; padding-bottom: 4px; }
.panel h2 { font-size: 1rem; }

.stage { display: grid; gap: 10px; align-content: start; min-width: 0; }

/* The tray keeps its height whatever is in it, so that the page doesn't jump. */
.tray { display: flex; flex-direction: column; gap: 8px; min-height: 202px; outline: none; }
.controls { display: flex; align-items: center; justify-content: end; gap: 8px 16px; margin-top: auto; }
.controls p { flex: 1; line-height: 1.35; }

.prop-icon { width: var(--icon, 1.5rem); height: var(--icon, 1.5rem); flex: none; }

button.primary { min-height: 44px; padding-inline: 20px; border: 2px solid var(--ink); box-shadow: 0 3px 0 var(--ink); font-size: 1rem; font-weight: 700; }

/* A phone shows only the middle of the meadow, with more sky for the speech bubbles. */
@media (max-width: 640px) {
  .page { padding-inline: 8px; }
  .masthead { column-gap: 4px; justify-content: space-between; }
  .masthead h1 { font-size: clamp(0.87rem, 3.9vw, 0.95rem); }
  .scene { aspect-ratio: 660 / 630; }
  .scene > svg { bottom: 0; height: 89%; overflow: visible; }
}

@media (prefers-reduced-motion: no-preference) {
  .pop { animation: pop 0.35s cubic-bezier(0.3, 1.5, 0.6, 1); }
}

/* The album's pictures keep still. */
.keepsake svg * { animation: none !important; }

@keyframes pop { from { scale: 0.3; opacity: 0; } }
