td {
  position: relative;
  min-width: 52px;
  height: auto;
  padding: 0;
  font-size: 13px;
  color: var(--muted-foreground);
  border: 0;
  border-left: 1px solid var(--rule);
}

input {
  display: block;
  width: 0;
  min-width: 100%;
  height: 26px;
  min-height: 0;
  padding: 0 8px 0 0;
  font: inherit;
  font-variant-numeric: tabular-nums;
  text-align: right;
  color: inherit;
  background: none;
  border: 0;
  border-radius: 0;
  box-shadow: none;
  cursor: cell;
}

input:hover { background: color-mix(in srgb, currentColor 8%, transparent) }
input:focus { outline: 2px solid var(--primary-text); outline-offset: -2px }
input[aria-invalid=true] { outline-color: var(--bad) }

.typed { font-weight: 700; color: var(--foreground) }
.moved { color: var(--foreground); background: var(--trial-wash) }
.conflict { color: var(--bad); background: var(--bad-wash); box-shadow: inset 3px 0 var(--bad) }
.too-fast { color: var(--paper); background: var(--bad) }

.passes::before {
  content: "";
  position: absolute;
  top: calc(50% - 3px);
  left: 2px;
  width: 5px;
  height: 5px;
  background: var(--good);
  rotate: 45deg;
}

/* A finger needs a larger cell, and a phone zooms in on any field with smaller text. */
@media (pointer: coarse) {
  td { min-width: 64px; font-size: 16px }
  input { height: 36px }
}

@media print {
  td { min-width: 0; font-size: var(--print-size) }
  input { height: 22px; padding-right: 0.3em }
  .passes::before { top: 2px; width: 4px; height: 4px }
}
