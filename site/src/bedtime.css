ul { display: grid; gap: 10px; padding: 0; list-style: none; }
li { display: flex; align-items: center; gap: 14px; margin: 0; }
li svg { flex: none; width: 46px; height: 46px; border-radius: 50%; }
li svg.marked { overflow: visible; }
.gain { flex: 0 0 46px; color: var(--gold); font-size: 1.5rem; font-weight: 700; text-align: center; }
li p { margin: 0; font-size: 0.93rem; line-height: 1.4; color: var(--soft); }
strong { color: var(--cream); }

/* This lies at the foot of the picture, below the web, since a phone's panel has no room to spare. */
.broken-link {
  position: absolute;
  top: calc(var(--picture-height) - 8px);
  left: calc(var(--picture-width) / 2);
  translate: -50% -100%;
  width: max-content;
  max-width: calc(var(--picture-width) - 16px);
  margin: 0;
  padding: 6px 14px;
  border-radius: var(--radius);
  background: var(--cream);
  color: var(--deep);
  line-height: 1.25;
  text-align: center;
}

.with-finger { display: none; }
@media (pointer: coarse) {
  .with-finger { display: inline; }
  .with-mouse { display: none; }
}

.week { --stars-width: 100%; }
.week [role="group"] { display: grid; grid-template-columns: repeat(7, minmax(0, 1fr)); gap: 4px; }
.week button { display: grid; align-content: start; gap: 5px; min-height: 48px; padding: 7px 3px; border: 1.5px solid transparent; border-radius: 10px; background: #272159; font-size: 0.85rem; text-align: center; }
.week small { margin-inline: -3px; color: var(--gold); font-size: 0.72rem; line-height: 1; white-space: nowrap; }
.week button:hover { background: #352d75; }
.week button[aria-pressed="true"] { border-color: var(--gold); color: var(--gold); }
.week p { margin: 8px 0 0; font-size: 0.8rem; color: var(--soft); }

/* On a laptop, the panel closes up so that the last rule is in sight too. */
@media (width >= 1000px) and (height < 860px) {
  section.panel { gap: 12px; padding: 14px 28px; }
  section.panel h1 { font-size: 2.4rem; }
  section.panel .lead { font-size: 1.05rem; line-height: 1.3; }
  li p { line-height: 1.3; }
}
