header {
  position: absolute;
  inset: 0 0 auto;
  display: flex;
  align-items: center;
  gap: clamp(0px, 2vw - 6px, 12px);
  min-height: 60px;
  padding: 0 clamp(10px, 2vw, 24px);
  pointer-events: none;
}

header button { pointer-events: auto; flex: none; width: clamp(32px, 10vw, 40px); min-width: 0; height: 40px; color: var(--cream); font-size: 1.2rem; }
h1 { margin: 0; font-size: clamp(0.85rem, 4vw, 1.35rem); white-space: nowrap; }
[role="timer"] { color: var(--gold); font-variant-numeric: tabular-nums; }
progress { display: block; width: clamp(6.5rem, 30vw, 14rem); height: 5px; margin-top: 4px; background: #352d75; }
progress::-webkit-progress-bar { background: #352d75; }

.score { display: grid; margin: 0 0 0 auto; font-size: clamp(0.7rem, 3vw, 0.9rem); white-space: nowrap; line-height: 1.15; text-align: end; color: var(--soft); }
.lost { color: var(--rose); }
.points { color: var(--gold); }

footer {
  display: flex;
  align-items: center;
  justify-content: center;
  gap: 16px;
  padding: 0 16px 8px;
  min-height: 0;
}

.caption { flex: 0 1 30rem; color: var(--stakes); font: italic clamp(1rem, 2vw, 1.25rem) / 1.25 var(--font-heading); }
.caption p { margin: 0; }

.bite { flex: none; width: clamp(7rem, 30vw, 10rem); height: 56px; border-radius: 28px; font-size: 1.25rem; touch-action: none; user-select: none; }
.bite.busy { opacity: 0.45; }

/* The longest warning has to fit the bar on the narrowest phones. */
@media (width < 380px) {
  footer { gap: 10px; padding-inline: 12px; }
  .caption { font-size: 0.85rem; line-height: 1.2; }
}

/* Beside the picture, the bar is a column below the counts, with the button under the thumb. */
:global([data-arrangement="bar_beside"]) footer { flex-direction: column; justify-content: end; padding: 60px 16px 16px; text-align: center; }
:global([data-arrangement="bar_beside"]) .caption { flex: none; }

.keys { margin-block: 14px 18px; }
@media (pointer: coarse) { .keys :global(dl) { display: none; } }
