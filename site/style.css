@import "stet/look";

@palette { color: #ffb03a; gray: cool }

:root { --font-size: 14px; --spacing: 3.5px }

html, body { height: 100%; margin: 0; background: #0b0f19 }

main { display: grid; height: 100dvh }

.map { position: relative; min-width: 0; min-height: 0; overflow: hidden }
.map canvas { position: absolute; inset: 0; width: 100%; height: 100%; touch-action: none; outline: none }

.no-gpu { position: fixed; top: 40%; left: 50%; translate: -50% }
