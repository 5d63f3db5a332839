@import "stet/look";

@palette { color: #f4c152 }

:root {
  color-scheme: dark;
  --font-heading: "Iowan Old Style", "Palatino Linotype", Palatino, Georgia, serif;
  --radius: 14px;
  --deep: #1b1640;
  --cream: #fff4dc;
  --soft: #c9c2ee;
  --gold: #ffd98a;
  --rose: #ff9dbd;
  --pink: #ff6ec7;
}

body { margin: 0; background: var(--deep); color: var(--cream); }

/* layout.stet chooses the arrangement, and gives the sizes of the picture, the bar and the panel,
   since the dream is laid out to fit them. */
main { position: relative; display: grid; grid-template: var(--picture-height) 1fr / 100%; min-height: 100dvh; outline: none; }
main[data-arrangement="panel_beside"], main[data-arrangement="bar_beside"] { grid-template: var(--picture-height) / var(--picture-width) minmax(0, 1fr); }

/* The strand under the snout, what hangs by it and the caption all show what a bite would do. */
[data-stakes="nothing"] { --stakes: #f4f1ff; }
[data-stakes="loosening"] { --stakes: #4da6ff; }
[data-stakes="tasty"] { --stakes: #6df5d0; }
[data-stakes="costly"] { --stakes: #ff8a4c; }

.picture { display: block; width: 100%; height: 100%; user-select: none; }
.phase-dreaming .picture { touch-action: none; cursor: none; }
.floor { fill: var(--deep); }
.phase-morning .floor { fill: #b9836c; }
.daylight, .floor { transition: opacity 1.2s, fill 1.2s; }

.panel { display: flex; flex-direction: column; gap: 16px; padding: 20px clamp(20px, 3vw, 40px); }
[data-arrangement="panel_beside"] .panel { justify-content: safe center; overflow-y: auto; }
.panel > * { flex: none; margin: 0; }
.panel h1 { font-size: clamp(1.9rem, 3.6vw, 2.9rem); line-height: 1.05; font-weight: 600; outline: none; }
.panel .lead { font: 1.15rem / 1.4 var(--font-heading); }
.panel .row > button { min-height: 46px; padding-inline: 18px; font-size: 1rem; }

/* Toasts and the page's own notices stay above the warning and the Bite button. */
.toasts, #notices { translate: 0 calc(-1 * var(--bar-height)); }

/* If the bar is beside the picture, they keep to the picture. */
[data-arrangement="bar_beside"] .toasts { translate: calc(-1 * var(--bar-width)) 0; max-width: calc(var(--picture-width) - 32px); }
[data-arrangement="bar_beside"] ~ #notices { translate: 0; right: var(--bar-width); }

/* In the morning they stay above the stars, and above the whole panel if it's below the picture. */
.phase-morning .toasts, .phase-morning ~ #notices { translate: 0 calc(-1 * var(--panel-height)); }
.phase-morning[data-arrangement="panel_beside"] .toasts,
.phase-morning[data-arrangement="panel_beside"] ~ #notices { translate: 0 -124px; }

dialog {
  --muted-foreground: var(--soft);
  --border: #463d8c;
  background: #262058;
  color: var(--cream);
}

dialog h2 { font-family: var(--font-heading); font-size: 1.4rem; }
dialog button { min-height: 42px; }
dialog button:not(.primary) { background: #3d3585; }
