.gain { fill: var(--gold); stroke: #1c0a24; stroke-width: 10; stroke-linejoin: round; paint-order: stroke; font: 700 56px Arial, Helvetica, sans-serif; text-anchor: middle; }
