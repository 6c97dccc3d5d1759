@import "stet/look";

@palette { color: #ffb03a; gray: cool }

:root { --font-size: 14px; --spacing: 3.5px }

html, body { height: 100%; margin: 0; background: #0b0f19 }

main { display: grid; grid-template-rows: minmax(0, 1fr) auto; height: 100dvh }
main > footer { padding: 8px 12px; border-top: 1px solid var(--border); background: #10141f }

.controls { display: flex; align-items: center; gap: 6px }
.clock { min-width: 3.2em; font-size: 1.6rem; font-weight: 600; font-variant-numeric: tabular-nums; text-align: center }

.map { position: relative; min-width: 0; min-height: 0; overflow: hidden }
.map canvas { position: absolute; inset: 0; width: 100%; height: 100%; touch-action: none; outline: none }

.no-gpu { position: fixed; top: 40%; left: 50%; translate: -50% }
