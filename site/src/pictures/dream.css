path.strand, .wisp path, .bow {
  fill: none;
  stroke: #f3dfae;
  stroke-width: 3.5;
  stroke-linecap: round;
}

path.strand { animation: take-hold 0.6s; }
path.strand.lured { stroke: #e4ff7a; stroke-width: 4.5; }
.firelight { fill: none; stroke: #e4ff7a; stroke-width: 13; opacity: 0.55; }

/* Only an important color wins over an animation, such as the white flash of taking hold. */
path.strand.thread { stroke: var(--pink) !important; stroke-width: 5.5; }
path.strand.touched { stroke: var(--stakes) !important; stroke-width: 7; }

:global(.phase-morning) path.strand, :global(.phase-morning) .bow { stroke: #7a5390; }

.ring { fill: none; stroke: var(--stakes); stroke-width: 4; stroke-linecap: round; stroke-dasharray: 9 11.25; animation: turn 9s linear infinite; }
.thing .bubble { animation: arrive 0.5s; }
.hanging .bubble { animation: arrive 0.5s, tremble 0.22s alternate infinite; }

.wisp { opacity: 0.6; animation: fade-in 0.5s; }
.wisp .dots { stroke: #b9d4ff; stroke-dasharray: 0 10; }
.wisp .tendril { stroke: #b9d4ff; stroke-width: 1.5; }

.bud { opacity: 0.33; animation: fade-in 0.5s; }
.bud .bubble { scale: 0.7; }

@keyframes fade-in { from { opacity: 0; } }
@keyframes take-hold { from { stroke: #fff; stroke-width: 9; } }
@keyframes arrive { from { scale: 0.7; } 55% { scale: 1.14; } }
@keyframes turn { to { rotate: 1turn; } }
@keyframes tremble { from { rotate: -5deg; } to { rotate: 5deg; } }

@media (prefers-reduced-motion: reduce) {
  .thing .bubble, .hanging .bubble, .ring { animation: none; }
}
