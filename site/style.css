@import "stet/look";

@palette { color: #f2b632; gray: warm }

:root { --font-heading: "Iowan Old Style", "Palatino Linotype", Palatino, Georgia, serif; --radius: 12px; }
html, body { height: 100%; overflow: hidden; background: #241a2b; }
#room, .sights { position: fixed; inset: 0; width: 100%; height: 100%; }
#room { touch-action: none; outline: none; }

.sights { pointer-events: none; color: white; }
.sights div { position: absolute; display: grid; justify-items: center; translate: -50% -1rem; }
.sights svg { width: 2rem; height: 2rem; border-radius: 50%; background: #241a2b90; }
.sights small { padding: 0 0.4rem; border-radius: var(--radius); background: #241a2b; white-space: nowrap; }
@media (pointer: coarse) { .sights small { display: none; } }

/* The words float over the canvas, and let presses through to it. The camera fits the house between them. */
main > header, main > footer {
  position: fixed; inset-inline: 0; display: flex; flex-wrap: wrap; gap: 0.3rem 0.5rem;
  align-items: center; justify-content: space-between; padding: 1.6vh 2.4vw;
  color: #f6ead6; pointer-events: none; user-select: none;
}
main > header { top: 0; background: linear-gradient(#241a2b, #241a2bd0 70%, transparent); }
main > footer { bottom: 0; background: linear-gradient(transparent, #241a2bd0 30%, #241a2b); }
button { pointer-events: auto; }
footer .row { flex-wrap: nowrap; gap: 0.2rem; }
footer button:not(.ghost) { padding-inline: 0.6rem; background: #45334f; }
footer button[aria-pressed="true"]:enabled { background: #f2b632; color: #241a2b; }

h1 { margin: 0; font-size: clamp(1.1rem, 2.4vw, 2.2rem); font-style: italic; color: #ffd57a; }
nav { display: flex; align-items: center; gap: 0.4rem; }
nav h2 { margin: 0; min-width: 7.5rem; font-size: 1.05rem; line-height: 1.2; text-align: center; }
nav small { display: block; font: 0.75rem var(--font-sans); color: #cdbcc9; }
nav .practice { border-radius: var(--radius); background: #9dffd6; color: #241a2b; }

.tally, .temperaments { display: flex; flex-wrap: wrap; gap: 0 1.1rem; margin: 0; padding: 0; list-style: none; }
.tally li, .temperaments li { display: flex; align-items: center; gap: 0.35rem; margin: 0; }
.tally { font-size: 0.875rem; font-variant-numeric: tabular-nums; }
.tally svg { color: #ff8fc4; }
.kettle { min-width: 5.9em; padding: 0 0.4em; border-radius: var(--radius); font-size: 0.85em; text-align: center; background: #45334f; color: inherit; }
.kettle.boiled { background: #ff9d7a; color: #241a2b; }

.advice { flex: 1 1 20rem; }
.advice p { display: grid; align-items: center; margin: 0; font-size: clamp(0.8rem, 1.25vw, 1.2rem); }

/* All advice takes as many lines as the longest, so that the house holds still when it changes. */
.advice p::after { content: attr(data-longest); visibility: hidden; }
.advice p::after, .advice span { grid-area: 1 / 1; }

.temperaments { font-size: 0.8rem; color: #cdbcc9; }
.temperaments li::before { content: ""; width: 0.8em; height: 0.8em; border-radius: 50%; background: var(--yarn); }
.red { --yarn: #e0413f; }
.blue { --yarn: #4a86d4; }
.gold { --yarn: #f2b632; }

.apology { position: fixed; inset: 45% 0 auto; text-align: center; font-size: 1.2rem; }
dialog { background: #2f2238; }
dialog h2 { font: italic bold 1.6rem var(--font-heading); color: #ffd57a; }
.stats { margin-block: 1rem; }
.trouble, .advice .trouble { display: block; color: #ffb199; }

/* A rosette is a pleated disc with two tails. Its font size sets how large it is. */
.rosette { position: relative; isolation: isolate; display: inline-grid; flex: none; place-items: center; width: 2em; height: 2em; margin-bottom: 0.55em; color: #8f7f93; }
.rosette svg { box-sizing: content-box; width: 0.9em; height: 0.9em; padding: 0.2em; border-radius: 50%; }
.rosette::before, .rosette::after { content: ""; position: absolute; z-index: -1; }
.rosette::after { inset: 0; border: 1px dashed; border-radius: 50%; }
.rosette.won { color: #3a2340; }
.rosette.won svg { background: #fff8e8; }
.rosette.won::after { border: 0; background: repeating-conic-gradient(var(--silk) 0 15deg, var(--fold) 0 22.5deg); }
.rosette.won::before { inset: 50% 12% -0.55em; background: var(--fold); clip-path: polygon(25% 0, 75% 0, 100% 88%, 80% 82%, 68% 100%, 50% 45%, 32% 100%, 20% 82%, 0 88%); }
.rosette.tea { --silk: #f7c548; --fold: #c98a22; }
.rosette.tiptoe { --silk: #ff9ccb; --fold: #cf5591; }
.rosette.marbles { --silk: #5fe0ad; --fold: #1c9a6c; }
.ribbons { display: inline-flex; gap: 0.2em; vertical-align: top; }
nav .ribbons { margin: 0.2em 0 0 0.6em; font-size: 0.47rem; }

/* The help's words scroll in a box of their own, above its button. */
.help[open] { display: flex; flex-direction: column; padding: 0; }
.help section { margin: 0; padding: 1.5rem 1.5rem 0; overflow-y: auto; border-bottom: 1px solid #6b5875; border-radius: inherit; border-end-start-radius: 0; border-end-end-radius: 0; outline-offset: -3px; }
/* A glow at its foot shows that there's more, and the end of the words covers it. */
.help section { background: linear-gradient(transparent, #2f2238 50%) bottom / 100% 3rem no-repeat local, linear-gradient(transparent, #6b587590) bottom / 100% 1.5rem no-repeat; }
.help section > * { margin-block: 0 1rem; }
.help section > :is(h2, h3) { margin-bottom: 0.5rem; }
.help h2 + p { color: var(--muted-foreground); }
.help > button { flex: none; align-self: start; margin: 0.75rem 1.5rem; }

.arrival { width: min(36rem, 100% - 1rem); }
.arrival .stats { grid-template-columns: repeat(auto-fit, minmax(6.5rem, 1fr)); gap: 0.5rem; }
.verdict { text-align: center; }
.winnings { display: grid; grid-template-columns: repeat(3, 1fr); margin: 0.8rem 0 1.2rem; padding: 0; list-style: none; }
.winnings li { display: grid; justify-items: center; align-content: start; margin: 0; text-align: center; }
.winnings .rosette { font-size: 1.8rem; }
.verdict.new, .winnings .new small { font-weight: bold; color: #ffd57a; }

.legend { display: grid; grid-template-columns: repeat(auto-fit, minmax(min(14rem, 100%), 1fr)); gap: 0.3rem 1.2rem; margin: 0.8rem 0; padding: 0; list-style: none; font-size: 0.85rem; line-height: 1.3; }
.legend li { display: flex; align-items: center; gap: 0.6rem; margin: 0; }

/* The scrapbook is an album of plum pages, with a paper card taped in for each room. */
.album { width: min(62rem, 100% - 1rem); max-width: none; max-height: calc(100dvh - 1rem); padding: clamp(0.7rem, 3vw, 1.8rem); border-left: 0.5rem solid #861a26; animation: none; }
.album header { display: flex; flex-wrap: nowrap; align-items: center; gap: 0.3rem; }
.album header .small { flex-shrink: 1; height: auto; line-height: 1.1; white-space: normal; }
.album header button { margin: 0; }
.album hgroup { flex: 1 0 8rem; }
.album .total { margin: 0; color: #f6ead6; }
.album .blank { padding: 2.5rem 1rem; border: 2px dashed #6b5875; border-radius: var(--radius); text-align: center; color: #cdbcc9; }
.cards { display: grid; grid-template-columns: repeat(auto-fill, minmax(min(13.5rem, 100%), 1fr)); margin: 0 -0.6rem; padding: 0; list-style: none; }
.cards li { margin: 0; padding: 1rem 0.6rem 0.7rem; content-visibility: auto; contain-intrinsic-height: auto 13rem; }
.cards button {
  position: relative; display: grid; grid-template-columns: 1fr auto; align-items: center; gap: 0 0.3rem; width: 100%; padding: 0.6rem;
  border-radius: 3px; background: #fbf2df; color: #3a2340; text-align: start; line-height: 1.3; border-bottom: 3px solid #c9b48c; rotate: -0.9deg; cursor: pointer;
}
.cards li:nth-child(3n + 2) button { rotate: 1.1deg; }
.cards li:nth-child(5n + 3) button { rotate: 0.3deg; }
.cards li button:is(:hover, :focus-visible) { rotate: 0deg; background: white; }
.cards button::before { content: ""; position: absolute; z-index: 1; inset: -0.55rem 36% auto; height: 1.1rem; rotate: -3deg; background: repeating-linear-gradient(120deg, #ffc4e0d0 0 6px, #ffe3f0d0 0 12px); }
.cards [aria-current="true"]::before { background: #f2b632e0; }
.cards canvas { grid-column: 1 / -1; width: 100%; margin-bottom: 0.5rem; padding: 0 5px; background: repeating-linear-gradient(#c9b48c 0 1px, transparent 0 3px); }
.cards strong { font: italic bold 1.15rem var(--font-heading); }
.cards small { grid-column: 1; color: #6b5563; }
.cards .ribbons { grid-area: 2 / 2 / 4; font-size: 0.85rem; }
.cards .tallies { grid-column: 1 / -1; display: flex; flex-wrap: wrap; justify-content: space-between; margin-top: 0.4rem; font-size: 0.75rem; }
.tallies i { display: inline-block; width: 0.8em; height: 0.8em; margin-right: 0.15em; border: 1px solid #8f7f93; border-radius: 50%; vertical-align: -0.05em; }
.tallies i:last-of-type { margin-right: 0.4em; }
.tallies .collected { border-color: #0b7d50; background: radial-gradient(circle at 35% 30%, white, #12d98a 55%); }

@media (orientation: portrait) {
  #room, .sights { top: 80px; height: calc(100% - 190px); }
  main > header { min-height: 82px; } /* Any less, and the house could touch the canvas's edge. */
  main > footer, .temperaments { justify-content: center; text-align: center; }
  main > header, main > footer { gap: 0.1rem; padding-block: 0.5rem; }
  .temperaments { gap: 0 0.6rem; font-size: 0.65rem; }
  .advice { flex-basis: 100%; }
  .tally { flex-basis: 100%; justify-content: center; font-size: 0.85rem; }
}

@media (max-height: 480px) {
  main > header, main > footer { padding-block: 2px; }
  .temperaments { display: none; }
  .arrival { max-height: calc(100dvh - 1rem); padding-block: 0.6rem; }
  .arrival > * { margin-block: 0.3rem; }
  .arrival .stats > div { padding-block: 0; border: 0; }
  .arrival dd { margin: 0; font-size: 1.2rem; }
  .winnings .rosette { font-size: 1.1rem; }
}

/* The tally folds in two before it takes a row of its own from the house. */
@media (max-height: 480px) and (orientation: landscape) {
  .tally { flex: 1 1 12rem; max-width: max-content; justify-content: end; column-gap: 0.6rem; line-height: 1.2; }
}

/* In a narrow window, the words and the buttons close up so as to keep to their rows. */
@media (max-width: 440px) {
  .tally { column-gap: 0.5rem; font-size: 0.75rem; }
  .tally li { gap: 0.2rem; }
  footer button:not(.ghost) { flex-shrink: 1; padding: 0 0.5rem; font-size: 0.85rem; line-height: 1.1; white-space: normal; }
}

@media (max-width: 380px) {
  .tally svg, footer button:not(.ghost) svg { display: none; }
}

/* The title folds in two, where buttons are large and the window is narrow. */
@media (max-width: 440px) and (pointer: coarse) {
  h1 { flex: 1 1 5.5rem; }
  main > header, nav { column-gap: 0; }
}
