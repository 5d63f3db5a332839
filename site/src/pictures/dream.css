path.strand, .wisp path, .knot {
  fill: none;
  stroke: #f3dfae;
  stroke-width: 3.5;
  stroke-linecap: round;
}

.wisp { opacity: 0.45; animation: fade-in 0.5s; }
.wisp .dots { stroke: #b9d4ff; stroke-dasharray: 0 10; }
.wisp .thread { stroke: #b9d4ff; stroke-width: 1.5; }

.bud { opacity: 0.33; animation: fade-in 0.5s; }
.bud .bubble { scale: 0.7; }

@keyframes fade-in { from { opacity: 0; } }
