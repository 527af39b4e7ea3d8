@import "stet/look";

@palette { color: #f2b63d }

:root {
  --ink: #2b1232;
  --cream: #fdf3dc;
  --brass: #f2b63d;
  --street: #4a2350;
  --foreground: var(--cream);
  --muted-foreground: light-dark(#664a66, #d3bccf);
  --primary: var(--brass);
  --primary-foreground: var(--ink);
  --primary-text: var(--brass);
  --ring: var(--cream);
  --radius: 12px;
  --font-heading: "Iowan Old Style", "Palatino Linotype", Palatino, Georgia, "Liberation Serif", serif;
}

html, body, body > .dark { background: #1f0d26; }
h2 { font-family: var(--font-heading); }
/* A title shows as it was typed, even if that's one long word. */
h1, h2, .frame strong { overflow-wrap: anywhere; white-space-collapse: preserve; }
.primary:hover { background: #ffd070; }

.masthead {
  display: flex;
  justify-content: space-between;
  align-items: center;
  gap: 0.5rem;
  width: min(100% - 2rem, 69rem);
  height: 3.4rem;
  margin: auto;
}
.masthead a { color: var(--cream); text-decoration: none; }
.masthead .name {
  display: flex;
  align-items: center;
  gap: 0.5rem;
  color: var(--brass);
  font: italic bold clamp(0.95rem, 4vw, 1.35rem) / 1 var(--font-heading);
}
.masthead nav { display: flex; }
.masthead nav a { padding: 0.4rem clamp(0.5rem, 2vw, 0.9rem); border-radius: 2rem; font-weight: 600; }
.masthead nav a:is(:hover, [aria-current]) { background: var(--street); }

.damage {
  width: fit-content;
  max-width: calc(100% - 1rem);
  margin: 0 auto 0.5rem;
  padding: 0.25rem 0.75rem;
  border-radius: 0.9rem;
  background: var(--brass);
  color: var(--ink);
  font-size: 0.85rem;
  line-height: 1.25rem;
  text-align: center;
}
/* The stage gives up the room that a line of the notice takes. */
.damage + .play { --notice-height: 2.25rem; }

/* The requests and the gallery are both walls of framed pictures. */
.wall { width: min(100% - 2rem, 69rem); margin: 1.5rem auto 3rem; outline: none; }
.wall h1 { font-size: 2.4rem; letter-spacing: 0; }
.wall > header { display: flex; flex-wrap: wrap; justify-content: space-between; align-items: end; gap: 1rem; }
.wall .free-link { background: var(--street); }
.wall .free-link:hover { background: #62346a; }
.tally { color: var(--brass); font: bold 1.4rem var(--font-heading); }
.frames {
  display: grid;
  grid-template-columns: repeat(auto-fill, minmax(min(100%, 18rem), 1fr));
  gap: 1.5rem;
  margin: 1.5rem 0;
  padding: 0;
  list-style: none;
}
.frames li { display: grid; margin: 0; }
.frame {
  display: grid;
  grid-template: auto 1fr auto / 100%;
  align-items: start;
  gap: 0.5rem;
  height: auto;
  padding: 1.5rem 1.5rem 1.25rem;
  border: 0;
  border-radius: 14px;
  background:
    linear-gradient(transparent 45%, var(--cream) 72%),
    repeating-conic-gradient(at 50% 38%, #fae5b9 0 9deg, var(--cream) 0 18deg);
  box-shadow: inset 0 0 0 7px var(--cream), inset 0 0 0 9px var(--brass);
  color: var(--ink);
  text-align: center;
  text-decoration: none;
  white-space: normal;
  transition: translate 0.15s;
}
.frame:hover { translate: 0 -4px; }
.frame strong { font: bold 1.15rem / 1.2 var(--font-heading); text-wrap: balance; }
.caption { display: flex; justify-content: space-between; align-items: center; color: #664a66; }
.caption .stars { font-size: 1.25rem; }

.close-look { width: min(100% - 1.5rem, 56rem); max-width: none; background: var(--street); }
.close-look h2 { font-size: 1.5rem; letter-spacing: 0; }
.pair {
  display: grid;
  grid-template-columns: repeat(auto-fit, minmax(12rem, 1fr));
  gap: 1rem;
  padding: 1rem;
  border-radius: 14px;
  background: var(--cream);
}
.pair.alone { grid-template-columns: minmax(0, 26rem); justify-content: center; }
.pair figure { margin: 0; }
.pair figcaption { color: var(--ink); text-align: center; }

.thumbnail { display: block; width: 100%; height: auto; }

/* The play screen is as wide as it can be while the stage and its controls fit the window. */
.play {
  width: min(100% - 2rem, max(47rem, (100dvh - 18rem - var(--notice-height, 0rem)) * 1360 / 630));
  margin: 0 auto 1rem;
  container-type: inline-size;
  outline: none;
}

.wish {
  display: grid;
  grid-template-columns: 8.5rem 1fr auto;
  gap: 1.25rem;
  align-items: center;
  padding: 0.55rem 1.5rem 0.4rem 1.25rem;
  border-bottom: 3px solid var(--ink);
  border-radius: 18px 18px 0 0;
  background: var(--cream);
  color: var(--ink);
}
.wish h1 { font-size: 1.65rem; line-height: 1.1; letter-spacing: 0; }
.wish hgroup p { margin-top: 0.25rem; color: #664a66; }
.wish .aside { display: grid; justify-items: center; gap: 0.2rem; }
.wish :is(.free-link, select) { border: 1px solid #c9a56a; background-color: #fae5b9; color: var(--ink); }
.wish :is(.free-link, select):focus-visible { outline-color: var(--ink); }
.wish .free-link { gap: 0.25rem; height: 1.65rem; min-height: 0; padding: 0 0.45rem; font-size: 0.8rem; }
.wish .free-link:hover { background: var(--brass); }
.parade-picker { gap: 0.2rem; min-height: 4.7rem; align-content: center; color: var(--ink); color-scheme: light; }
.wish:has(.parade-picker) { grid-template-columns: 9.5rem 1fr auto; }

.glimpses { min-width: 6.5rem; text-align: center; font-weight: 600; white-space: nowrap; }
.glimpses div { display: flex; justify-content: center; gap: 0.2rem; }
.glimpses svg { width: 1.75rem; height: 1.75rem; }
.glimpses .spent { opacity: 0.35; }

.hold-area {
  cursor: pointer;
  touch-action: none;
  user-select: none;
  -webkit-user-select: none;
  -webkit-touch-callout: none;
  -webkit-tap-highlight-color: transparent;
}
.stage { display: block; width: 100%; aspect-ratio: 1360 / 630; background: var(--cream); }

.controls {
  display: grid;
  grid-template-columns: 1fr auto 1fr;
  gap: 1.25rem;
  align-items: center;
  min-height: 6.5rem;
  padding: 0 1.5rem 0.9rem;
  border-radius: 0 0 18px 18px;
  background: var(--street);
}

.hold {
  position: relative;
  display: grid;
  gap: 0;
  place-content: center;
  width: 18rem;
  height: 4.25rem;
  scroll-margin: 0.6rem;
  overflow: hidden;
  border: 0;
  border-radius: 3rem;
  background: var(--brass);
  box-shadow: 0 5px 0 #a9701a;
  color: var(--ink);
  font-variant-numeric: tabular-nums;
}
.hold.staring { translate: 0 4px; background: var(--cream); box-shadow: 0 1px 0 #a9701a; }
.hold strong { position: relative; font-size: 1.2rem; }
.hold small { position: relative; color: inherit; }
.hold-fill { position: absolute; inset: 0 auto 0 0; background: var(--brass); }

.eye-buttons { display: grid; grid-template-columns: 1fr auto; gap: 0.5rem; }
.wind-back {
  flex-direction: column;
  gap: 0.15rem;
  height: auto;
  padding: 0 0.7rem;
  border: 0;
  border-radius: 1.25rem;
  background: var(--cream);
  box-shadow: 0 5px 0 #c9a56a;
  color: var(--ink);
  touch-action: manipulation;
}
.wind-back:not(:disabled):hover { background: #fae5b9; }
.wind-back svg { width: 1.4rem; height: 1.4rem; }

.watching { min-width: 18rem; font: italic 1.4rem var(--font-heading); text-align: center; }

.color-key {
  display: grid;
  grid-template-columns: repeat(3, auto);
  justify-content: start;
  gap: 0.2rem 0.7rem;
  margin: 0;
  padding: 0;
  font-size: 0.75rem;
  white-space: nowrap;
}
.color-key li { display: flex; align-items: center; margin: 0; }
.swatch { flex: none; width: 0.6rem; height: 0.95rem; border: 1px solid var(--cream); }
.swatch:first-child { border-right: 0; border-radius: 1rem 0 0 1rem; }
.swatch + .swatch { margin-right: 0.3rem; border-left: 0; border-radius: 0 1rem 1rem 0; }

.tools { display: grid; grid-template-columns: auto auto; justify-content: end; gap: 0.4rem; }
.tools p { grid-column: 1 / -1; font-size: 0.85rem; text-align: center; }
:is(.tools, .close-look) :is(button, .button):not(.primary) { background: #62346a; }
:is(.tools, .close-look) :is(button, .button):not(.primary, :disabled):hover { background: #774380; }
.toggles { display: flex; grid-column: 1 / -1; gap: 0.4rem; }
.toggles button:not(.icon) { flex: auto; }
.toggles button[aria-pressed=true] { box-shadow: inset 0 0 0 1px var(--brass); color: var(--brass); }

.controls.finished { grid-template-columns: 1fr auto; }
.verdict {
  display: grid;
  grid-template-columns: auto 1fr auto;
  gap: 0.75rem 1.5rem;
  align-items: center;
  outline: none;
}
:is(.verdict, .own-picture) h2 { font-size: 1.4rem; letter-spacing: 0; }
.score { display: grid; justify-items: center; font-size: 1.4rem; line-height: 1; }
.score strong { font: bold 2.9rem / 1 var(--font-heading); }

.stars { color: rgb(150 120 150); white-space: nowrap; }
.stars .earned { color: #eda412; }

.figures { min-width: 13rem; font-size: 0.85rem; }
.figures p { margin-top: 0.2rem; color: var(--brass); }
.verdict .figures p { contain: inline-size; }
.figure { display: grid; grid-template-columns: 4rem 1fr 2.8rem; align-items: center; }
.figure > :last-child { text-align: end; }
.bar { height: 0.45rem; overflow: hidden; border-radius: 1rem; background: rgb(0 0 0 / 0.3); }
.bar div { height: 100%; background: var(--brass); }

.own-picture { display: flex; flex-wrap: wrap; align-items: start; gap: 0.5rem 0.75rem; outline: none; }
.own-picture > h2 { width: 100%; }
.title-field { flex: 1 1 16rem; }
.title-field label { display: flex; align-items: center; gap: 0.6rem; }
.title-field input { flex: 1; min-width: 0; }
.title-field input, .sending input { background: #1f0d26; }
.send-offer { display: contents; }
.send-offer > p { width: 100%; }
.title-field p, .send-offer > p { color: var(--brass); font-size: 0.85rem; }
.title-field p { margin-top: 0.3rem; }
.close-look.sending { width: min(100% - 1.5rem, 34rem); }
.sending [role=status] { min-height: 1.5em; margin-top: 0.25rem; color: var(--brass); }
.sending footer { margin-top: 0; }

/* High contrast mode would paint over these, and they're nothing but color. */
@media (forced-colors: active) {
  .swatch, .bar { forced-color-adjust: none; }
  .swatch { border-color: CanvasText; }
  .bar { border: 1px solid CanvasText; background: Canvas; }
  .bar div { background: CanvasText; }
}

@media (prefers-reduced-motion: no-preference) {
  .score .earned { display: inline-block; animation: pop 0.4s 0.2s backwards; }
  .score .earned:nth-child(2) { animation-delay: 0.45s; }
  .score .earned:nth-child(3) { animation-delay: 0.7s; }
}
@keyframes pop { from { scale: 0; } 70% { scale: 1.6; } }

@container (46rem <= width < 68rem) {
  .color-key { grid-template-columns: auto auto; }
}

@container (46rem <= width < 62rem) {
  .wish { grid-template-columns: 7rem 1fr auto; }
  .wish h1 { font-size: 1.35rem; }
  .controls { gap: 0.75rem; padding-inline: 1rem; }
  .toggles button { gap: 0.3rem; padding-inline: 0.45rem; }
  .hold, .watching { width: 15rem; min-width: 0; }
  .hold strong { font-size: 1.05rem; }
  .verdict { gap: 1rem; }
  .verdict h2 { font-size: 1.15rem; }
  .figures { min-width: 10rem; }
}

/* The buttons fill their row, so the color key goes under them. */
@container (46rem <= width < 55rem) {
  .controls:not(.finished) { grid-template-columns: 1fr auto; }
  .color-key { display: flex; flex-wrap: wrap; justify-content: space-between; column-gap: 0.3rem; grid-column: 1 / -1; order: 1; }
  .hold { width: 100%; }
}

/* A phone on its side has room for the stage alone, which works as the button. A swipe on it would
   spend a glimpse, so wherever it could fill the window, a strip is left on each side to scroll by. */
@media (min-aspect-ratio: 4 / 5) and ((max-height: 30rem) or (max-width: 48rem)) {
  .play { border-radius: 20px; background: var(--street); }
  .play > .hold-area { max-width: min(100% - 5rem, 135dvh - var(--notice-height, 0rem) * 1360 / 630); margin: auto; }
}

@media (max-width: 48rem) {
  .play { width: 100%; }
  .wish { grid-template-columns: 6.5rem 1fr; gap: 0.25rem 0.9rem; padding: 0.75rem 1rem; }
  .wish:has(.parade-picker) { grid-template-columns: 9.5rem 1fr; }
  .parade-picker { min-height: 0; }
  .wish hgroup { grid-area: 1 / 2 / 3; }
  .wish h1 { font-size: 1.3rem; }
  .glimpses { font-size: 0.8rem; }
  .glimpses svg { width: 1.1rem; height: 1.1rem; }
  .stage { aspect-ratio: 980 / 630; }
  .controls:not(.finished), .controls.finished { grid-template-columns: 1fr; padding: 0.5rem 1rem 1rem; }
  .eye-buttons { order: -1; }
  .color-key { grid-template-columns: repeat(auto-fill, 7.6rem); }
  .hold { width: 100%; height: 5.5rem; white-space: normal; }
  .hold strong { font-size: clamp(1rem, 4.6vw, 1.2rem); }
  .tools { grid-template-columns: 1fr 1fr; }
  .figures { grid-column: 1 / -1; }
}
