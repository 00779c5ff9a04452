@import "stet/look";

@palette { color: #c92f68; gray: warm; buttons: ink }

:root {
  --font-heading: "Iowan Old Style", "Palatino Linotype", Palatino, Georgia, serif;
  --table: light-dark(#e7e2d9, #45423e);
  --sheet-shadow: 0 1px 2px #0003, 0 10px 28px #0002;
}

/* The frame */

.masthead { display: flex; align-items: center; gap: .6rem; height: 3.25rem; padding: 0 1.25rem }
.masthead h1 { margin: 0; font-size: 1.45rem }
.masthead p { margin: .2rem 0 0 .5rem }
.masthead .end { margin-inline-start: auto }

.logo { position: relative; flex: none; width: 2.1rem; height: 2.1rem; border-radius: .5rem; background: #fcf8ee; isolation: isolate }
.logo i { position: absolute; width: 56%; height: 56%; border-radius: 50%; mix-blend-mode: multiply }
.logo i:nth-child(1) { left: 22%; top: 7%; background: #ffd92e }
.logo i:nth-child(2) { left: 7%; top: 35%; background: #ff7596 }
.logo i:nth-child(3) { left: 37%; top: 35%; background: #52bbe8 }

.app > main { padding: 0; max-width: none }
.stages { display: flex; gap: 0; margin: 0; padding: 0 .5rem; overflow-x: auto; counter-reset: stage }
.stages [role=tab] {
  display: grid; grid-template-columns: auto auto; justify-content: start; align-content: center; gap: 0 .6rem;
  flex: 1 0 auto; height: 3.5rem; padding: 0 .75rem; text-align: start; line-height: 1.25; counter-increment: stage;
}
.stages [role=tab]::before {
  content: counter(stage) / ""; grid-row: span 2; display: grid; place-items: center;
  width: 1.7rem; height: 1.7rem; border: 1px solid var(--input); border-radius: 50%; font-size: .85rem;
}
.stages [aria-selected=true]::before { border-color: transparent; background: var(--foreground); color: var(--background) }
.stages small { font-weight: 400 }
.stages small:not(.danger) { color: var(--muted-foreground) }
.app [role=tabpanel] { margin: 0; padding: 0 }

/* A stage */

.workbench { display: grid; grid-template-columns: minmax(0, 1fr) var(--controls-width, 26rem); height: calc(100dvh - 6.8rem); min-height: 26rem }
.table {
  display: flex; align-items: center; justify-content: center; gap: 1.5rem; padding: 1.5rem 1.5rem 1rem;
  background: var(--table); container-type: size;
}
.controls { display: flex; flex-direction: column; gap: 1.25rem; padding: 1.25rem 1.5rem; overflow-y: auto }
.controls > :where(:not(dialog)) { flex: none; margin: 0 }
.controls > .next { align-self: end; margin-top: auto }
.controls h2 { font-size: 1.4rem }
.controls h3 { margin: 0 0 .5rem; font: 600 .9rem var(--font-sans) }

/* A tall, thin picture still needs room for its caption. */
.print { --width: min(100cqw, (100cqh - 2.5rem) * var(--aspect)); position: relative; width: max(var(--width), min(100cqw, 16rem)); margin: 0 }
.print > :first-child { width: var(--width); margin-inline: auto }
.print .zoomable { position: static }
.print figcaption { margin-top: .6rem; text-align: center; font-size: .85rem; color: var(--foreground) }
.print :is(.surface, .zoomable-frame) { box-shadow: var(--sheet-shadow); border-radius: 0 }
.print:has(.zoomable) figcaption { display: flex; align-items: center; min-height: 1.75rem; margin-inline-end: 6.25rem; text-align: start; line-height: 1.2 }
.print .zoomable-buttons { inset: auto 0 0 auto }
.print .zoomable-buttons button { width: 1.75rem; height: 1.75rem; min-width: 0; min-height: 0; padding: 0 }
.zoomable-frame canvas { width: 100vw; max-width: 100% }
canvas { display: block; width: 100%; image-rendering: pixelated }

.hint { margin: .75rem 0 .4rem; color: var(--muted-foreground); font-size: .85rem }
.controls > .hint { margin: 0 }
.controls .stats { display: grid; grid-template-columns: 1fr 1fr; gap: 1rem }
.controls .stats dd { font-size: 1.5rem }
label.inline { display: flex; align-items: center; gap: .75rem; white-space: nowrap }
label.inline input[type=range] { flex: 1 }
input[type=color] { flex: none; width: 2.75rem; height: 2.1rem; min-height: 0; padding: 2px; cursor: pointer }

/* Painting */

.table .drop-zone { display: block; padding: 0; border: 0; background: none }
.drop-zone.dropping .surface { outline: 3px dashed var(--primary); outline-offset: 4px }
.surface { position: relative; cursor: crosshair; touch-action: none; user-select: none }
.cursor { position: absolute; inset: 0; width: 100%; height: 100%; pointer-events: none }
.cursor rect { fill: none; stroke: #fff; stroke-width: 2px; vector-effect: non-scaling-stroke }
.cursor { filter: drop-shadow(0 0 1px #000) }
.tools { display: grid; gap: .6rem }
.controls .segmented { display: flex; width: 100% }
.controls .segmented > button { flex: 1 1 0; padding-inline: .4rem }
.swatches { display: flex; flex-wrap: wrap; gap: .35rem }
.swatch { width: 2.1rem; height: 2.1rem; min-height: 0; padding: 0; border: 0; box-shadow: inset 0 0 0 1px #8885 }
.swatches.small .swatch { width: 1.5rem; height: 1.5rem }
.swatch[aria-pressed=true] { box-shadow: 0 0 0 2px var(--background), 0 0 0 4px var(--foreground) }
.size { display: grid; grid-template-columns: 1fr 1fr auto; align-items: end; gap: .4rem .6rem }
.size > * { align-self: end; margin: 0 }
.size input { width: 100% }
.size > small { grid-column: span 3 }
.grid-dialog { width: 36rem }
.grid-dialog textarea { height: 13rem; field-sizing: fixed; width: 100%; font-family: ui-monospace, monospace; font-size: .85rem }

/* Inks */

.color-chip { display: inline-block; flex: none; width: 1.1rem; height: 1.1rem; border-radius: .25rem; box-shadow: inset 0 0 0 1px #8885; vertical-align: -.2rem }
.shelf { display: grid; gap: .35rem; padding: 0; list-style: none }
.shelf li { display: grid; grid-template-columns: auto auto minmax(0, 1fr) auto; align-items: center; gap: .3rem .6rem; margin: 0; padding: .5rem .25rem .5rem .7rem; border: 1px solid var(--border); border-radius: var(--radius) }
.shelf li > :is([type=checkbox], [type=color], button) { grid-row: span 2 }
.shelf .name { display: flex; align-items: center; gap: .5rem }
.shelf .name input { flex: 1; min-width: 0; min-height: 0; height: 1.7rem; padding: 0 .35rem; border-color: transparent; background: none; box-shadow: none; font-weight: 600 }
.shelf .name input:hover { border-color: var(--input) }
.shelf label { grid-area: 2 / 3; gap: .5rem; padding-inline-start: .35rem; color: var(--muted-foreground); font-size: .8rem; font-weight: 400 }
.shelf label input { min-width: 0; min-height: 0; height: 1rem }
.shelf output { width: 2.2rem; text-align: end }
.shelf .out-of-stock > :not([type=checkbox], button) { opacity: .55 }

/* Matching */

.slider { grid-template-columns: 1fr auto; gap: .2rem }
.slider > output { grid-area: 1 / 2 }
.slider > span { grid-area: 1 / 1; font-size: .9rem; font-weight: 600 }
.slider > :is(input, small) { grid-column: span 2 }
.ladder { display: grid; grid-template-columns: repeat(6, minmax(0, 1fr)); gap: .15rem; margin-inline: -.25rem }
.ladder button { display: grid; justify-items: center; gap: 0; padding: .25rem; border-radius: var(--radius); line-height: 1.3 }
.ladder canvas { aspect-ratio: 1; object-fit: contain; margin-bottom: .2rem; image-rendering: auto }
.ladder small { font-size: .72rem; white-space: nowrap }
.ladder [aria-pressed=true] { box-shadow: inset 0 0 0 2px var(--foreground) }
.controls > .recipes { margin-inline: -.9rem; font-size: .85rem }
.recipes :is(td, th) { padding: .35rem .4rem; white-space: normal }
.recipes small { display: block }
.recipes :is(.recipe, .badge) { margin-inline-end: .3rem }
.pair { display: flex; align-items: center }
.pair .color-chip:first-child { border-radius: .25rem 0 0 .25rem }
.pair .color-chip + .color-chip { border-radius: 0 .25rem .25rem 0 }
.pair code, .color-code code { background: none; font-size: .75rem }
.color-code { display: inline-flex; align-items: center; vertical-align: middle }
.recipes button.icon { width: 1.75rem; height: 1.75rem; min-width: 0; min-height: 0; padding: 0 }
.merged { max-height: 14rem; margin: .1rem 0 0 .5rem; padding: 0 0 0 .55rem; border-inline-start: 1px solid var(--input); overflow-y: auto; list-style: none }
.merged li { display: flex; align-items: center; margin: 0 }
.merge-dialog { width: 30rem }
.candidates { max-height: 50dvh }
.pin-dialog { width: 28rem }
.pin-dialog fieldset { display: grid; grid-template-columns: 1fr 1fr; gap: .5rem 1rem }
.pin-dialog label.inline { gap: .5rem; white-space: normal; overflow-wrap: anywhere }
.pin-dialog [role=status] { min-height: 3lh }
.proof { display: grid; grid-template-columns: 1fr 1fr; font-size: .85rem }
.proof i { display: block; height: 4rem; margin-bottom: .25rem; box-shadow: inset 0 0 0 1px #8885 }
.set-aside .color-chip { margin-inline-end: .4rem }

/* Details */

.alert:has(.lost) { display: block }
.lost { margin: .4rem 0 0; display: flex; flex-wrap: wrap; gap: .3rem .8rem; padding: 0; list-style: none }
.lost li { margin: 0 }
.lost code { background: none }

/* Misalignment */

.side-by-side { display: flex; flex-wrap: wrap; justify-content: center; gap: 1rem }
.side-by-side .print { --width: min(50cqw - .5rem, (100cqh - 2.5rem) * var(--aspect)) }
.slips { display: grid; gap: .4rem }
.slips > div { display: grid; grid-template-columns: 6.5rem 1fr 1fr; align-items: center; gap: .75rem }
.ink { display: flex; align-items: center; gap: .4rem; overflow-wrap: anywhere }
.offset { display: grid; justify-items: center; color: var(--muted-foreground) }
.offset input { width: 100%; min-height: 0; height: 1.25rem }

/* Stencils */

.varnish label { font-size: .9rem; font-weight: 600 }
.varnish .hint { margin: .3rem 0 0 }
.steps { display: grid; gap: .6rem; padding: 0; list-style: none }
.steps li { display: grid; grid-template-columns: 4.25rem 1fr auto; align-items: center; gap: .8rem; margin: 0 }
.steps canvas { aspect-ratio: 1; object-fit: contain; image-rendering: auto; filter: drop-shadow(0 0 1px #0007) }
.steps small { display: block; color: var(--muted-foreground); line-height: 1.3 }
.sheets svg { display: block; background: #fff; fill: #000 }

@media screen {
  .table:has(.sheets) { align-items: safe center; overflow-y: auto }
  .sheets { display: flex; flex-wrap: wrap; justify-content: center; gap: 1rem; width: 100% }
  .sheets svg { width: max(9rem, 33.3% - .7rem); height: auto; box-shadow: var(--sheet-shadow) }
}

@page { margin: 10mm }

@media print {
  .masthead, .stages, .workbench:has(.sheets) .controls { display: none }
  .workbench, .table { display: block; height: auto; min-height: 0; padding: 0; background: none; container-type: normal }
  .sheets svg { max-width: none; break-inside: avoid }
  .sheets svg + svg { break-before: page }
}

@media screen and (max-width: 56rem) {
  .workbench { display: block; height: auto }
  .table { padding: 1rem; container-type: inline-size }
  .print, .side-by-side .print { --width: min(100cqw, 62dvh * var(--aspect)) }
  .controls { padding-inline: 1rem }
  .sheets svg { width: calc(50% - .5rem) }
}

/* On a phone, only the open stage has room for its name. Screen readers still get the others. */
@media screen and (max-width: 36rem) {
  .stages [role=tab] { position: relative; padding: 0 .25rem }
  .stages [role=tab]:not([aria-selected=true]) { grid-template-columns: auto; justify-content: center }
  .stages [role=tab]:not([aria-selected=true]) > * { position: absolute; width: 1px; height: 1px; overflow: hidden; clip-path: inset(50%) }
  .stages [role=tab]:has(.danger):not([aria-selected=true])::before { border-color: var(--destructive); color: var(--destructive) }
}
