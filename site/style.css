@import "stet/look";

@palette { color: #d9824b; gray: warm }

:root {
  --font-heading: "Iowan Old Style", "Palatino Linotype", Palatino, Georgia, serif;
  --font-size: 14px;
}

.studio {
  display: grid;
  grid-template: auto minmax(0, 1fr) / minmax(0, 1fr) 320px;
  height: 100dvh;
}

.studio > header {
  grid-column: 1 / -1;
  display: grid;
  grid-template-columns: 1fr auto 1fr;
  align-items: center;
  gap: 8px 16px;
  padding: 10px 16px;
  border-bottom: 1px solid var(--border);
}

.studio > header .row { --gap: 4px; flex-wrap: nowrap; justify-content: end; }
.studio > header .row button:last-child { min-width: 6.5em; }
h1 { margin: 0; font-size: 1.35rem; font-style: italic; font-weight: 400; color: var(--primary-text); }
nav button { min-width: 5rem; }
nav button[aria-pressed="true"] { background: var(--primary); color: var(--primary-foreground); }

.bench { position: relative; }
#bench { position: absolute; inset: 0; width: 100%; height: 100%; touch-action: none; cursor: crosshair; }

.caption {
  position: absolute;
  inset: auto 12px 10px;
  width: fit-content;
  margin: 0 auto;
  padding: 5px 16px;
  border-radius: 18px;
  background: rgb(16 11 8 / 0.85);
  font: italic 1.05rem/1.4 var(--font-heading);
  text-align: center;
  pointer-events: none;
}

.caption.keys, .caption.notice { top: 10px; bottom: auto; }
.caption.keys { display: none; }
#bench:focus-visible { outline-offset: -3px; }
#bench:focus-visible + .keys:not(:has(+ .notice)) { display: block; }

.caption small { margin-left: 0.5em; font: 12px var(--font-sans); white-space: nowrap; color: var(--primary-text); }

aside {
  display: flex;
  flex-direction: column;
  gap: 14px;
  padding: 16px;
  overflow-y: auto;
  border-left: 1px solid var(--border);
}

aside p { margin: 0; }
.controls { --gap: 10px; flex: 1 0 auto; align-content: start; }
.advice { min-height: 2lh; }

figure { margin: 0; }
figcaption { margin-top: 4px; font-size: 12px; }
#loupe { display: block; width: 100%; aspect-ratio: 1; border-radius: var(--radius); }

.ledger { display: flex; justify-content: space-between; margin: 0; padding-top: 10px; border-top: 1px solid var(--border); }
.ledger dt { font-size: 12px; font-weight: 400; color: var(--muted-foreground); }
.ledger dd { margin: 0; font-size: 1.05rem; font-variant-numeric: tabular-nums; color: var(--primary-text); }
.ledger .dissolved dd { color: #6fd0d6; }
.ledger .total dd { color: var(--foreground); }

.tools { display: grid; grid-auto-flow: column; grid-auto-columns: 1fr; gap: 4px; }
.tools button { flex-direction: column; gap: 4px; height: auto; padding: 8px 0 6px; font-size: 11.5px; }
.choices { display: flex; gap: 4px; }
.choices button { flex: auto; padding-inline: 0; }
.choices > span { display: flex; align-items: center; padding-inline: 2px; }
.controls > button { width: 100%; }
.prints { --gap: 4px; }
aside button[aria-pressed="true"] { box-shadow: inset 0 0 0 1px var(--primary); color: var(--primary-text); }

/* In a short window the loupe gives way, so that the scales stay in sight. */
@media (min-width: 841px) {
  #loupe { max-width: max(190px, 100dvh - 490px); margin-inline: auto; }
  figcaption { text-align: center; }
}

@media (max-width: 1150px) {
  .studio > header { grid-template-columns: auto 1fr auto; }
  .studio > header nav { justify-self: center; }
  nav button { min-width: 0; }
  .studio > header .row button { padding-inline: 8px; }
  .caption { bottom: 4px; padding: 2px 12px; font-size: 0.9rem; }
  .caption small { display: none; }
}

@media (max-width: 840px) {
  .studio { grid-template: auto min(96vw, 80dvh) auto / minmax(0, 1fr); height: auto; min-height: 100dvh; }
  .studio > header { grid-template-columns: minmax(0, 1fr); justify-items: center; gap: 8px; }
  .studio > header nav { order: 1; justify-self: stretch; display: flex; }
  nav button { flex: 1; }
  .studio > header .row { flex-wrap: wrap; justify-content: center; }
  aside { width: 100%; max-width: 460px; margin-inline: auto; border-left: 0; }
}

@media (max-width: 440px) {
  .studio > header { padding-inline: 8px; }
  .studio > header .row { justify-self: stretch; }
  .studio > header .row button { flex: auto; padding-inline: 2px; font-size: 0.82rem; }
  .studio > header .row button:last-child { min-width: 5.4em; }
}
