@import "stet/look";

@palette { color: #9a2f1d; gray: warm }

:root {
  --font-sans: "Iowan Old Style", "Palatino Linotype", Palatino, "Liberation Serif", serif;
  --font-heading: var(--font-sans);
  --font-size: 1rem;
  --radius: 4px;
  --ink: #2a2118;
  --faded-ink: #66563f;
  --paper: #fbf4e0;
  --rule: #c8b68e;
}

button:not(.primary, .ghost, .danger, [role="tab"], [aria-pressed="true"]) {
  border: 1px solid var(--rule);
  background: #f3e8cb;

  &:enabled:hover { background: #e9dab3 }
}

html, body { background: #efe4c8; color: var(--ink) }

/* The map is as large as it can be with its header and its key in the window. */
main {
  display: grid;
  grid-template-columns: minmax(0, max(34rem, (100dvh - 11rem) * 1.6)) 18.5rem;
  justify-content: center;
  align-content: start;
  gap: 0.9rem 1.4rem;
  padding: 0.9rem 1.4rem;
  background: none;
  color: inherit;
}

main > header { grid-column: 1 / -1; display: flex; align-items: center; gap: 1.5rem }
hgroup { flex: 1 }
h1 { font-size: 1.9rem; line-height: 1.1; font-variant: small-caps; letter-spacing: 0.02em }
hgroup p { margin: 0; color: var(--faded-ink); font-style: italic }
figure { margin: 0 }
.strut { position: absolute; inset: 0 auto auto 0; width: 1px; visibility: hidden }

.standing { display: flex; gap: 1.6rem; margin: 0; white-space: nowrap }
.standing dt { color: var(--faded-ink); font-size: 0.9rem; font-style: italic }
.standing dd { margin: 0; font-size: 1.5rem; font-weight: bold; line-height: 1.1 }

.map {
  position: relative;
  aspect-ratio: 240 / 150;
  scroll-margin: 1px; /* The page scrolls by whole pixels, which could leave an edge cut off. */
  cursor: crosshair;
  touch-action: none;
  user-select: none;
  box-shadow: 0 0 0 1px var(--ink), 0 0 0 4px var(--paper), 0 0 0 6px var(--ink), 0 8px 20px #0005;
}

.map canvas { position: absolute; inset: 0; width: 100%; height: 100% }

aside { display: flex; flex-direction: column; gap: 0.9rem; margin-top: -6px }
aside p { margin: 0; line-height: 1.35 }

.orders, .orders [role="tabpanel"], .report, .helm { display: flex; flex-direction: column; gap: 0.7rem }

.orders {
  padding: 0.9rem;
  border: 1px solid var(--rule);
  border-radius: var(--radius);
  background: var(--paper);
}

.orders h2 { margin: 0; font-size: 1.35rem }
.orders [role="tab"] { flex: 1; justify-content: center; font-size: 1.1rem; font-weight: bold }
.orders [role="tabpanel"] { margin: 0; padding: 0 }
.aside { color: var(--faded-ink); font-style: italic }

/* Both steps take the same room, so that no button moves from under the pointer. */
[role="tabpanel"] > p { min-height: 3lh }
.gauge, .tools { height: 2.3rem }
.tools { display: flex; gap: 0.35rem }
.tools button { flex: auto; padding-inline: 0.4rem }
.gauge { display: grid; gap: 0.3rem }
.gauge p { display: flex; justify-content: space-between; font-weight: bold }
.gauge progress { width: 100% }

.loads { display: grid; grid-template-columns: repeat(4, 1fr); gap: 0.35rem; margin: 0; padding: 0; border: 0 }
.loads legend { margin-bottom: 0.3rem; padding: 0; color: var(--faded-ink); font: italic 0.92rem var(--font-sans) }
.loads button { display: grid; gap: 0; height: auto; padding: 0.35rem 0; line-height: 1.15 }
.loads .marked { position: relative }
.loads .marked svg { position: absolute; inset: -0.3rem -0.15rem auto auto; width: 1.1rem; height: 1.1rem; fill: #ffd75e; color: #8a1c0b }
.loads b { font-size: 1.2rem }
.loads small { color: inherit }
.loads [aria-pressed="true"] { border: 1px solid var(--ink); background: var(--ink); color: var(--paper) }

figcaption { display: flex; flex-wrap: wrap; align-items: center; gap: 0.3rem 1.4rem; margin-top: 1rem; color: inherit }
figcaption p { margin: 0 }
.reading { flex: 1 0 15rem; font-size: 1.05rem; font-style: italic }
.stamp { display: flex; gap: 0 0.8rem; color: var(--faded-ink); font-size: 0.95rem }
.stamp b { color: var(--ink) }
.stamp u { color: #12408f; font-weight: bold; font-style: italic }
.stamp sub { color: #6b1d10; font-style: italic }
.scale { display: flex; font-size: 0.85rem }
.scale span { width: 1.5rem; line-height: 1.4rem; text-align: center }
.too-shallow { background-image: repeating-linear-gradient(45deg, #0000 0 6px, #b3301c88 6px 7px) }

.creep { padding-inline: 0.9rem }

.advice, .findings { display: grid; gap: 0.5rem }
.advice { padding: 0.7rem 0.9rem; border: 1px solid var(--rule); border-radius: var(--radius); background: var(--paper) }
.lengths { display: grid; grid-template-columns: repeat(3, 1fr); gap: 0.6rem; margin: 0; line-height: 1.2; white-space: nowrap }
.lengths dt { color: var(--faded-ink); font-size: 0.92rem; font-style: italic }
.lengths dd { margin: 0 }
.lengths b { font-size: 1.2rem }
.least { display: flex; align-items: center; justify-content: space-between; gap: 0.4rem; font-size: 0.95rem }
.profile { display: grid; gap: 0.2rem }
.findings > p, .profile { font-size: 0.95rem }

/* The strip and its key have the ribbon's patterns. */
.lengths dt span { display: inline-block; width: 1rem; height: 0.7rem; margin-right: 0.3rem; outline: 1px solid var(--faded-ink) }
.shoal { background: repeating-linear-gradient(90deg, #dc6a52 0 2px, #fff3e6 2px 4px) }
.unsure { background: radial-gradient(#cfa63e 0.9px, #fdf0c4 1.4px) 0 0 / 6px 6px }
.clear { background: #d9ecf2 }

.strip { display: grid; grid-template-columns: minmax(0, 1fr) auto; gap: 0.15rem 0.3rem; color: var(--faded-ink); font-size: 0.8rem }
.plot { position: relative; display: flex; height: 4.2rem; outline: 1px solid var(--faded-ink) }
.plot span { flex: 0 0 0 }
.plot .shoal { position: relative; box-shadow: 0 0 0 1px #b3301c }
.plot svg { position: absolute; inset: 0; width: 100%; height: 100%; overflow: visible }
.plot path { fill: none; stroke: var(--line); stroke-width: 2.5; stroke-linejoin: round; vector-effect: non-scaling-stroke }
.plot .draft { stroke-width: 1.5; stroke-dasharray: 5 3 }
.plot .true { stroke-width: 1.3 }
.strip .axis { display: grid; align-content: space-between; line-height: 1 }
.lines { grid-column: 1 / -1; display: flex; gap: 0.6rem; white-space: nowrap }
.lines span::before { content: ""; display: inline-block; width: 0.9rem; margin-right: 0.2rem; border-top: 3px solid var(--line); vertical-align: middle }
.lines .draft::before { border-top-style: dashed; border-top-width: 2px }
.lines .true::before { border-top-width: 1px }
.charted { --line: var(--ink) }
.draft { --line: #b3301c }
.true { --line: #0b5fc4 }

.briefing { margin: 0.3rem 0; padding: 0 0.9rem; border: 0; color: var(--faded-ink) }
.briefing p { font-size: 1.05rem; font-style: italic }
.briefing footer { margin-top: 0.3rem; font-variant: small-caps; text-align: right }

.log { --row-background: var(--paper); padding: 0 0.4rem; border: 1px solid var(--rule); border-radius: var(--radius); background: var(--paper) }
.log .trips { margin: 0; padding: 0 }
.log :is(th, td) { height: auto; padding: 0.2rem 0.15rem; font-size: 0.9rem }
.log :is(th, td):first-child { width: 12%; text-align: center }
.log th { width: 17%; padding-block: 0.35rem; font-size: 0.8rem; line-height: 1.1; vertical-align: bottom; white-space: normal }
.log > p { padding: 0.4rem 0.15rem; font-size: 0.95rem }

.toolbar { display: flex }

.help { width: min(38rem, 100% - 2rem); max-width: none; background: var(--paper) }
.help :is(ol, ul) { display: grid; gap: 0.35rem; margin-block: 0.5rem; padding-left: 1.3rem }
.help .shortcuts > div { min-height: 0; padding-block: 0.15rem }
.help h3 { margin-block: 1rem 0.3rem }

@media (width < 58rem) {
  main { grid-template-columns: minmax(0, max(26rem, (100dvh - 2rem) * 1.6)) }
  main > header { flex-wrap: wrap; gap: 0.2rem 1rem }
  [role="tabpanel"] > p { min-height: 2lh }
  aside { display: grid; grid-template: auto 1fr / 1fr 1fr; align-items: start }
  .orders { grid-row: span 2 }
  aside > :last-child { grid-column: 1 / -1 }
}

/* On a phone the river runs down the screen with the check beside it, and the main buttons stay under the thumb. */
@media (width < 40rem) and (orientation: portrait) {
  main {
    grid-template:
      "title title" "map standing" "map creep" "map findings" 1fr "key key" "orders orders" "profile profile" "log log"
      / minmax(0, max(16rem, (100svh - 22rem) / 1.6)) minmax(5rem, 1fr);
    gap: 0 0.8rem;
    padding: 0.3rem 0.4rem 7rem 0.7rem;
  }

  main > header, figure, aside, .advice { display: contents }
  main > header hgroup { grid-area: title; margin: 0 9rem 0.65rem 0 }
  main > header hgroup p { font-size: 0.85rem; line-height: 1.2 }
  h1 { font-size: 1.2rem }
  .toolbar { grid-area: title; place-self: start end }
  .toolbar button { width: 2.25rem; min-width: 0 }
  .standing { grid-area: standing; display: grid; gap: 0.2rem; margin-top: -0.3rem }
  .standing dt { font-size: 0.8rem; line-height: 1.1 }
  .standing dd { font-size: 1.1rem }

  .map { grid-area: map; align-self: start; aspect-ratio: 150 / 240; scroll-margin-bottom: 3.7rem /* for the bar */ }
  .creep { grid-area: creep; display: grid; grid-template-columns: auto; justify-items: start; gap: 0.2rem; margin-block: 0.5rem; padding: 0.5rem 0; border-block: 1px solid var(--rule) }
  .creep, .findings, .findings > p, .least, .profile { font-size: 0.85rem }
  .creep, .findings p { line-height: 1.1 }
  .findings { grid-area: findings; align-content: start; gap: 0.45rem }
  .lengths { grid-template-columns: auto; gap: 0.3rem; line-height: 1.1 }
  .lengths dt { font-size: 0.85rem }
  .lengths b { font-size: 1.1rem }
  .least { display: grid; justify-content: stretch; gap: 0.25rem }
  .least b { white-space: nowrap }
  .least button { padding-inline: 0.2rem }

  figcaption { grid-area: key; display: grid; grid-template-columns: minmax(0, 1fr) auto; gap: 0 0.4rem; margin-block: 0.55rem 0.2rem }
  .reading { grid-column: 1 / -1; font-size: 0.95rem; line-height: 1.25 }
  .stamp { order: 1; display: grid; align-content: center; height: 1.8rem; font-size: 0.75rem; line-height: 1.1 }
  .scale span { flex: 1; width: auto }

  .orders { grid-area: orders; gap: 0.3rem; padding: 0.3rem 0.6rem; font-size: 0.9rem }
  .orders:has([role="tab"]) { padding-top: 0 }
  .orders [role="tab"] { height: 2rem; min-height: 0; font-size: 1rem }
  .orders p { line-height: 1.2 }
  .orders h2 { font-size: 1.15rem }
  .report { gap: 0.1rem }
  .profile { grid-area: profile; margin-top: 0.45rem }
  .plot { height: 2.35rem }
  aside > :last-child { grid-area: log; margin-top: 0.9rem }
  .toasts { --toasts-inset: auto 1rem 7.5rem auto }

  .helm {
    position: fixed;
    inset: auto 0 0;
    z-index: 5;
    flex-flow: row wrap;
    gap: 0.35rem 0.5rem;
    padding: 0.35rem 0.5rem;
    font-size: 1rem;
    border-top: 1px solid var(--rule);
    background: var(--paper);
  }

  .helm > button { flex: 1 0 8.5rem; height: 2.8rem; padding-inline: 0.3rem }
  .gauge, .tools { flex: 1 0 100%; height: 2.1rem }
  .tools button { min-height: 0; height: 100% }
  .loads { flex: 9; gap: 0.2rem }
  .loads legend { position: absolute; clip-path: inset(50%) }
  .loads button { padding: 0 }
  .loads .marked svg { inset: -0.45rem -0.2rem auto auto; width: 0.95rem; height: 0.95rem }
}
