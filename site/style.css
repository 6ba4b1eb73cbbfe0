@import "stet/look";

@palette { color: #1f6650; gray: warm }

:root {
  --font-size: 14px;
  --font-heading: "Iowan Old Style", "Palatino Linotype", Georgia, serif;
  --radius: 6px;

  --desk: light-dark(#f1ede2, #171a18);
  --paper: light-dark(#fffdf8, #202422);
  --shade: light-dark(#f3f1e6, #29302c);
  --rule: light-dark(#ddd8c8, #3a423d);
  --rail: light-dark(#77806f, #93a095);
  --forest: #12291f;
  --car-a: light-dark(#1c62b3, #7db4f5);
  --car-b: light-dark(#986000, #f0b94a);
  --bad: light-dark(#c2261d, #ff8f85);
  --bad-wash: light-dark(#fde5e0, #4a2522);
  --good: light-dark(#1b7343, #72d39c);
  --days: light-dark(#6b3fa0, #c9a8f5);
  --trial-wash: light-dark(#fdf3c8, #453f1e);
}

html, body { background: var(--desk) }

/* Whatever belongs to a car is drawn in its color. */
.car-a { --car: var(--car-a) }
.car-b { --car: var(--car-b) }

/* This labels whatever isn't for every day. */
.days { font-size: 11px; font-weight: 700; color: var(--days) }

.panel {
  min-width: 0;
  background: var(--paper);
  border: 1px solid var(--rule);
  border-radius: 10px;
}

.panel > header {
  display: flex;
  flex-wrap: wrap;
  align-items: center;
  gap: 4px 12px;
  min-height: 42px;
  padding: 6px 14px;
}

.panel h2 { margin: 0; font-size: 17px }

/* The impact bar lies along the bottom of the window. */
html { scroll-padding-bottom: 80px }
.toasts { --toasts-inset: auto 1rem 4rem auto }

.pairs { display: grid; grid-template-columns: repeat(2, minmax(0, 1fr)); gap: 12px }

@media screen {
  .print-only { display: none }
}

@page { size: landscape; margin: 8mm }

@media print {
  html, body { background: none }
  .panel { break-inside: avoid; print-color-adjust: exact }
  .valley, .impact, .buttons, .train-bar, .segmented, .proposal, .add, .now { display: none !important }

  /* Stet's look would print an open form in place of the page. */
  dialog, [popover] { display: none !important }
}
