.morning { --edge: clamp(20px, 2.6vw, 34px); container-type: inline-size; padding: 0; gap: 0; background: #fff6e6; color: #3d2c4d; }
.morning > article { margin-block: auto; padding: var(--edge) var(--edge) 14px; font-family: var(--font-heading); }
.eyebrow { margin: 0 0 4px; font-style: italic; color: #85607a; }
.morning h1 { margin: 0 0 14px; font-size: 1.8rem; }

ol { display: grid; gap: 6px; margin: 0; padding: 0; list-style: none; }
li { display: flex; align-items: center; gap: 12px; margin: 0; font-size: 1.02rem; line-height: 1.22; animation: tell 0.5s backwards; }
li svg { flex: none; width: 40px; height: 40px; border-radius: 50%; }
li.nightmare { color: #a01a50; }
.heard { margin: 14px 0 0; font-size: 1.02rem; line-height: 1.22; }
.ending { margin: 14px 0 0; font-size: 1.1rem; font-style: italic; }

footer { position: sticky; bottom: 0; display: grid; gap: 8px; padding: 10px var(--edge) 14px; background: #fbe9cd; }
button:not(.primary) { background: #fffaf0; color: #3d2c4d; }
.morning .row > button { padding-inline: 14px; }
fieldset { display: flex; gap: 8px; margin: 0; padding: 0; border: 0; }
.verdict { display: flex; flex-wrap: wrap; align-items: center; gap: 4px 16px; }
.verdict p { display: grid; margin: 0; font-size: 0.88rem; line-height: 1.18; }
.verdict strong { display: flex; gap: 8px; }
.verdict mark { padding: 0 7px; border-radius: 8px; background: var(--gold); color: inherit; }

/* On a phone, the footer keeps to two rows, to leave room for the title and the story. */
@container (width < 420px) {
  .morning > article { padding-top: 14px; }
  .morning h1 { font-size: 1.5rem; }
  footer { grid-template-columns: 100%; gap: 6px; padding: 6px min(4cqi, var(--edge)) 10px; }
  .verdict, .morning .row { flex-wrap: nowrap; gap: 8px; }
  .verdict p { flex: none; font-size: 0.82rem; line-height: 1.12; }
  .morning .row > button { flex: auto; padding: 0 8px; font-size: 0.9rem; line-height: 1.15; white-space: normal; }
  .morning .row > button[data-tip] { flex: 0 0 44px; }
}

@keyframes tell { from { opacity: 0; translate: 0 6px; } }
@media (prefers-reduced-motion: reduce) { li { animation: none; } }
