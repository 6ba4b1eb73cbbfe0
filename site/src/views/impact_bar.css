.impact {
  position: sticky;
  bottom: 0;
  z-index: 5;
  display: flex;
  flex-wrap: wrap;
  align-items: center;
  gap: 4px 10px;
  min-height: 44px;
  padding: 6px 26px;
  color: #f6f2e4;
  background: var(--forest);
  border-top: 3px solid transparent;
}

/* If it grew over the button that's being previewed and took the pointer, it would flicker. So the
   part that has grown lets the pointer through, until that button is left. */
.trying.pointing { pointer-events: none }

.trying.pointing::after {
  content: "";
  position: absolute;
  inset: auto 0 0;
  height: min(var(--height-before), 100% + 3px);
  pointer-events: auto;
}

strong { font-size: 11px; letter-spacing: 0.08em; text-transform: uppercase; color: #a5c4b1 }
.trying { border-color: #f3cf55 }
.trying strong { color: #f3cf55 }

.chip { padding: 1px 10px; font-size: 13px; border: 1px solid; border-radius: 12px }
.lost { font-weight: 700; color: white; background: #c2261d; border-color: transparent }
.good { color: var(--good) }
.raised { color: var(--bad) }

@media (max-width: 600px) {
  .impact { padding: 4px 12px 6px }
  .impact, .chip { font-size: 12px }
}
