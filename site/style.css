@import "stet/look";

@palette { color: #ffb03a; gray: cool }

/* The races' colors and the stain's are the same as in colors.stet. */
:root { --font-size: 13.5px; --spacing: 3.5px; --night: #0b0f19; --panel: #10141f; --stain: #e55ccb }
.long { --race: #ffa733; --paces: #ffe94a, #ff9417, #f52a35 }
.short { --race: #35cdf0; --paces: #6bffa8, #14c4ea, #3358ff }

html, body { height: 100%; margin: 0; background: var(--night) }

main {
  display: grid;
  grid-template: "side map" minmax(0, 1fr) "side time" auto / 300px minmax(0, 1fr);
  height: 100dvh;
}

.no-gpu { position: fixed; top: 40%; left: 50%; translate: -50% }

/* The sidebar */

aside {
  grid-area: side;
  display: flex;
  flex-direction: column;
  gap: 16px;
  padding: 16px;
  overflow-y: auto;
  border-right: 1px solid var(--border);
  background: var(--panel);
}

aside h1 { font-size: 20px }
.picker { display: flex; gap: 6px }
.picker select { flex: 1 }
aside .alert { margin: 0 }

/* It always has room for the tallest list, so that no forecast moves the sliders below it. */
.results { flex: none; min-height: 306px; margin: 0; padding: 0; transition: opacity 0.2s }
.results[aria-busy=true] { opacity: 0.45 }
.results dl { display: grid; grid-template-columns: 1fr auto; gap: 8px 12px; margin: 0 0 4px }
.results dt { font-size: 12px; color: var(--muted-foreground) }
.results dd { margin: 0; font-weight: 600; font-variant-numeric: tabular-nums }
.results .headline { grid-row: span 2 }
.results .headline dd { font-size: 36px; line-height: 1.1; color: var(--stain) }
.results small { display: block; font-size: 13px }
.results [role=tabpanel] { margin: 0; padding: 6px 0 0 }
.queues, .bottlenecks { display: grid; gap: 3px }
:is(.queues, .bottlenecks) button { display: flex; justify-content: space-between; padding: 3px 8px; border-radius: 3px; background: linear-gradient(#62198c90, #62198c90) no-repeat }
:is(.queues, .bottlenecks) button:enabled:hover { background-color: var(--secondary) }
.bottlenecks button { flex-wrap: wrap; row-gap: 0; opacity: 1 }
.bottlenecks .times { flex-basis: 100%; font-size: 12px; line-height: 1.2; color: var(--muted-foreground) }
.bottlenecks p { margin: 0; padding: 3px 8px }

.waves, .waves [role=tabpanel] { display: grid; gap: 9px; margin: 0; padding: 0 }
.refusal { display: grid; justify-items: start; gap: 9px }
.slider { display: grid; grid-template-columns: 4.2em 1fr 3.4em; align-items: center; gap: 6px; margin: 0 }
.slider input { min-width: 0; accent-color: var(--race) }
.slider output { text-align: right; font-variant-numeric: tabular-nums }

/* These come and go during a drag. They keep their room, or a page that's scrolled to its end would slide. */
.wave-notes { min-height: 54px; line-height: 18px }
.wave-notes > * { display: block; margin: 0; line-height: inherit }

/* A wave shows a small part of its race's colors, unless it has runners of every pace. */
.wave { border-radius: 3px; color: var(--night); font-weight: 700; text-align: center; background: linear-gradient(to right, var(--paces)); background-size: 600% }
.wave.mixed { background-size: 100% }
.field-bar { display: flex; gap: 3px }
.field-bar .wave { flex-basis: 0; min-width: 14px; height: 28px; padding: 0; justify-content: center }
.wave:is([aria-pressed=true], .chosen) { box-shadow: 0 0 0 1px var(--panel), 0 0 0 2.5px white }

.legend { display: grid; gap: 4px; margin-top: auto; font-size: 12px; color: var(--muted-foreground) }
.legend p { margin: 2px 0 0 }
.legend b { color: white }
.legend .lost { color: var(--stain) }
.paces { display: flex; justify-content: space-between; padding-bottom: 6px; background: linear-gradient(to right, var(--paces)) bottom / 100% 5px no-repeat }

/* The map */

.map { grid-area: map; position: relative; overflow: hidden }
.map canvas { position: absolute; inset: 0; width: 100%; height: 100%; touch-action: none; outline: none }
.map canvas.on-course { cursor: grab }

/* The toolbar has the room that a runner's card leaves. Its hint is cut short, and the rest wraps. */
.overlay { position: absolute; inset: 10px; display: flex; align-items: start; gap: 8px; pointer-events: none }
.toolbar { z-index: 1; flex: 1; display: flex; flex-wrap: wrap; align-items: center; gap: 2px 8px; white-space: nowrap }
.toolbar .segmented { flex: none }
.toolbar .width { display: flex; align-items: center; gap: 8px }
.toolbar span { flex: 1; width: 0; max-width: max-content; overflow: hidden; text-overflow: ellipsis }
.toolbar :is(button, input) { pointer-events: auto }
.toolbar :is(span, output) { padding: 3px 8px; border-radius: 6px; background: #10141fd0 }
.toolbar input { width: 120px }
.toolbar output { flex: none; font-weight: 600 }

.labels { position: absolute; inset: 0; pointer-events: none; user-select: none }
.pin { position: absolute; translate: -50% -50%; white-space: nowrap; color: var(--race, white) }
.place { font-size: 12px; font-weight: 600; text-shadow: 0 0 4px var(--night), 0 0 8px var(--night) }
.place.start { translate: 0 -50% }
.kilometer { width: 15px; border-radius: 8px; font-size: 10px; line-height: 15px; text-align: center; background: #0b0f19c0 }
.mark { width: 14px; height: 14px; border: 2px solid white; border-radius: 50%; background: var(--stain); box-shadow: 0 0 0 2px var(--night) }
.mark-name { position: absolute; translate: 6px -50%; padding: 0 6px; border: 1px solid var(--stain); border-radius: 4px; font-size: 12px; font-weight: 600; line-height: 16px; white-space: nowrap; color: white; background: #10141fe8 }
.mark-name.on-left { translate: calc(-100% - 6px) -50% }

.handle { width: 24px; height: 24px; border: 3px solid white; border-radius: 50%; background: color-mix(in srgb, var(--race) 45%, transparent); box-shadow: 0 0 8px black }
.followed { width: 22px; height: 22px; border: 2px solid white; border-radius: 50%; box-shadow: 0 0 0 2px black, inset 0 0 0 2px black }
.brush { aspect-ratio: 1; border: 2px solid white; border-radius: 50%; background: #ffffff30 }
.handle.refused { border-style: dotted; background: none }
.handle span { position: absolute; bottom: 28px; left: 50%; padding: 2px 8px; border-radius: 4px; color: white; background: #8c1d2c }

.note { position: absolute; display: grid; gap: 2px; padding: 8px 12px; border: 1px solid var(--border); border-radius: 8px; background: #10141fe8; font-variant-numeric: tabular-nums }
.note span { color: var(--muted-foreground) }
.note.runner { position: static; padding-top: 4px; pointer-events: auto }
.note.runner b { color: var(--race) }
.note dl { display: grid; grid-template-columns: 1fr auto; margin: 4px 0 0 }
.note dd { margin: 0; text-align: right }
.note :is(.lost, .cause) { color: var(--stain) }
.note :is(dt, dd):last-of-type { border-top: 1px solid var(--input); font-weight: 600 }
.note.stretch { left: 10px; bottom: 10px; pointer-events: none }

/* The clock */

main > footer { grid-area: time; padding: 8px 12px; border-top: 1px solid var(--border); background: var(--panel) }

.controls { display: flex; flex-wrap: wrap; align-items: center; gap: 6px }
.tally { display: flex; gap: 4px; margin: 0 0 0 auto; padding: 0; list-style: none; color: var(--muted-foreground) }
.tally li { margin: 0; white-space: nowrap }
.tally b { display: inline-block; min-width: 3.8em; color: var(--foreground); font-variant-numeric: tabular-nums; text-align: right }
.tally .held b { color: var(--stain) }
.clock { min-width: 3.2em; font-size: 22px; font-weight: 600; font-variant-numeric: tabular-nums; text-align: center }

/* The chart has a band for each race, and the bottom 27% of each is its start line. */
.timeline { position: relative; height: 136px; margin: 8px 0 14px; user-select: none }
.timeline > :is(canvas, input) { position: absolute; inset: 0; width: 100%; height: 100%; margin: 0 }

/* The slider over the chart is unseen, and its thumb has no width, so that its minutes are the chart's. */
.timeline > input { appearance: none; padding: 0; border: 0; opacity: 0; cursor: pointer }
.timeline > input::-webkit-slider-thumb { appearance: none; width: 0; border: 0 }
.timeline > input::-moz-range-thumb { width: 0; border: 0 }
.timeline:has(> input:focus-visible) .playhead { outline: 2px solid var(--ring) }
.hour { position: absolute; top: 0; bottom: -17px; display: flex; align-items: end; padding-left: 4px; border-left: 1px solid #ffffff14; font-size: 11px; color: var(--muted-foreground) }
.playhead { position: absolute; top: -4px; bottom: -4px; z-index: 1; width: 2px; margin-left: -1px; background: white; pointer-events: none }

.start-line { position: absolute; left: 0; right: 0; height: 13.5%; overflow-x: clip; font-size: 11px; line-height: 18px; background: #1a2030; touch-action: none }
.start-line.long { top: 36.5% }
.start-line.short { bottom: 0 }
.start-line span { float: right; padding-right: 6px; color: var(--race) }
.start-line .wave { position: absolute; top: 1px; bottom: 1px; min-width: 9px; line-height: 16px; cursor: ew-resize }

/* On a touch screen, text and tabs are larger. */
@media (pointer: coarse) {
  .results { min-height: 336px }
}

/* The counts have room for their longest, or they'd wrap as they grew and move the map. */
@media (max-width: 1120px) {
  .tally { flex-basis: 29em; justify-content: end; gap: 10px; font-size: 12px }
  .tally b { min-width: 0 }
}

/* In a narrow window the map comes first, and the page scrolls down to the sidebar. */
@media (max-width: 860px) {
  main { grid-template: "map" min(62dvh, 105vw) "time" auto "side" auto / minmax(0, 1fr); height: auto }
  aside { border-right: 0; border-top: 1px solid var(--border) }
  .tally { flex-basis: 100%; justify-content: space-between }
  .note.runner { position: absolute; bottom: 0; font-size: 12px }
  .note.stretch { display: none }
}
