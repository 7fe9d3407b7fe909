@import "stet/look";

@palette { color: #f5b93c }

:root {
  --radius: 10px;
  --night: #120e24;
  --booth: #1e1838;
  --edge: #3a3163;
  --cream: #fff4dc;
  --dusk: #b9b0d9;
  --gold: #f5b93c;
  background: var(--night);
}

body { margin: 0; background: var(--night) }

/* The machine takes all the room that the controls leave. */
.booth {
  display: grid;
  grid-template:
    "stage ." 1fr
    "stage title" auto
    "stage controls" auto
    "stage ." 1fr
    / minmax(0, auto) 22rem;
  justify-content: center;
  column-gap: clamp(1rem, 4vw, 4rem);
  box-sizing: border-box;
  min-height: 100dvh;
  padding: 1rem 1.5rem;
  color: var(--cream);
  background: radial-gradient(circle at 38% 48%, #35215e, var(--night) 72%);
}

.booth > header { grid-area: title; margin-bottom: 0.9rem }
.booth > header p { margin: 0.3rem 0 0; color: var(--dusk); font-size: 0.85rem }

h1 {
  margin: 0;
  font: 700 2.3rem/1.1 "Iowan Old Style", "Palatino Linotype", Georgia, serif;
  letter-spacing: -0.02em;
}

h1 em { color: var(--gold) }

.stage {
  grid-area: stage;
  align-self: center;
  width: max(13rem, min(100dvh - 4.75rem, 100vw - 29rem));
}

.stage canvas {
  display: block;
  width: 100%;
  aspect-ratio: 1;
  border-radius: 50%;
  cursor: crosshair;
  touch-action: none;
  user-select: none;
}

/* The height is fixed so that a longer hint doesn't move the card under the hand. */
.hint {
  height: 1.4em;
  margin: 0.7rem 0 0;
  color: var(--dusk);
  font-size: 0.9rem;
  line-height: 1.25;
  text-align: center;
  text-wrap: balance;
}

.controls { grid-area: controls; display: grid; gap: 0.8rem }
.controls [role="tablist"] { margin: 0 }
.controls [role="tab"] { flex: 1; justify-content: center; font-size: 1rem }
.controls [role="tabpanel"] { display: grid; gap: 0.8rem; margin: 0; padding: 0 }

.buttons > button:not(.primary), .segmented { color: var(--cream); background: #2d2552 }
.buttons > button:not(.primary, :disabled):hover { background: #3b3169 }
.segmented, .segmented button { flex: 1 }

/* With the usual padding, the nozzles and the sponge would overflow a small phone. */
.segmented button { padding-inline: 0.25rem }

.segmented button[aria-pressed="true"],
.buttons > button[aria-pressed="true"]:enabled,
.buttons > button[aria-pressed="true"]:enabled:hover {
  color: var(--night);
  background: var(--cream);
}

.field { display: flex; align-items: center; gap: 0.6rem }
.field > :first-child { flex: 0 0 3.6rem; color: var(--dusk); font-weight: 400 }
.field input { flex: 1; min-width: 0 }
.field, .plan { min-height: 2rem }
.plan { display: grid; place-items: center; margin: 0; font-weight: 600; text-align: center; text-wrap: balance }
.plan .waiting { color: var(--dusk); font-weight: 400 }
.rpm { flex: 0 0 3.8rem; text-align: end }

.pass {
  justify-self: stretch;
  min-height: 1.5rem;
  padding: 0 0.6rem;
  border-radius: 0.4rem;
  background: #2d2552;
  font-size: 0.8rem;
  font-weight: 600;
  text-align: start;
}

.pass + .pass { margin-top: 1px }
.pass:hover { background: #3b3169 }
.pass.painting { color: var(--gold) }
.pass[aria-pressed="true"] { color: var(--night); background: var(--cream) }

.buttons { display: flex; gap: 0.5rem }
.buttons > button { flex: 1 }

.swatches { display: grid; grid-template-columns: repeat(10, 1fr); gap: 0.4rem; padding: 0.25rem 0 }

/* Each color is a wet drop, which points up when it's chosen. */
.swatch {
  min-height: 0;
  aspect-ratio: 1;
  border-radius: 50%;
  background-image: radial-gradient(circle at 32% 30%, #fffb 0 9%, #fff0 24%);
  box-shadow: inset -2px -3px 5px #0004, 0 0 0 1px #fff3;
  transition: border-radius 0.15s, rotate 0.15s, scale 0.15s;
}

.swatch:hover { scale: 1.1 }

.swatch[aria-pressed="true"] {
  border-radius: 12% 50% 50% 50%;
  rotate: 45deg;
  box-shadow: 0 0 0 2px var(--night), 0 0 0 4px var(--cream);
}

.strobe { display: flex; align-items: center; gap: 0.6rem }
.strobe small { display: inline; color: var(--dusk) }

.ledger { padding: 0.7rem 0.8rem; border: 1px solid var(--edge); border-radius: var(--radius) }
.ledger .wet { --tone: #ff4aa8 }
.ledger .dry { --tone: #f5b93c }
.ledger .flung { --tone: #1cc4ec }
.ledger .bar { display: flex; height: 0.4rem; overflow: hidden; border-radius: 1rem; background: #2d2552 }
.ledger .bar > div { background: var(--tone) }
.ledger dl { display: grid; grid-template-columns: repeat(4, 1fr); gap: 0; margin: 0.5rem 0 0 }
.ledger dl > div { display: block }
.ledger dt { color: var(--tone, var(--dusk)); font-size: 0.75rem }
.ledger dd { margin: 0; font-size: 0.8rem; font-variant-numeric: tabular-nums }
.ledger .poured { text-align: end }

.toolbar { display: grid; grid-auto-flow: column; grid-auto-columns: 1fr }

.toolbar button {
  flex-direction: column;
  gap: 0.2rem;
  height: auto;
  padding: 0.4rem 0;
  font-size: 0.75rem;
}

.toolbar button svg { width: 1.2rem; height: 1.2rem }

.help { max-width: 30rem; border: 1px solid var(--edge); color: var(--cream); background: var(--booth) }
.help p { margin: 0 0 0.8rem; color: var(--dusk) }

/* In a low window, the card keeps its place while the controls grow or scroll. */
@media (height < 48rem) {
  .stage { position: sticky; top: 0.5rem; align-self: start }
}

@media (width < 40rem) or (orientation: portrait) {
  .booth {
    grid-template: "title" auto "stage" auto "controls" 1fr / minmax(0, 40rem);
    padding: 0.75rem;
  }

  .booth > header { margin-bottom: 0.5rem; text-align: center }
  .booth > header p { display: none }
  h1 { font-size: 1.6rem }
  .stage { position: static; justify-self: center; width: min(100%, 100dvh - 8rem) }
  .hint { height: 2.6em }
  .controls { align-content: start }
}

/* On a phone, this leaves room under the card for four passes' lines and Drip and spin. */
@media (width < 40rem) {
  .controls [role="tabpanel"]:has(.plan) { gap: 0.3rem }

  @media (pointer: coarse) {
    .controls [role="tab"], .segmented button { min-height: 2rem; height: 2rem }
  }
}
