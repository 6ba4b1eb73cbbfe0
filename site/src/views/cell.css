td {
  position: relative;
  height: 28px;
  padding: 0;
  font-size: 13px;
  font-variant-numeric: tabular-nums;
  text-align: center;
  color: var(--muted-foreground);
  border: 0;
  border-left: 1px solid var(--rule);
}

.typed { font-weight: 700; color: var(--foreground) }
.conflict { color: var(--bad); background: var(--bad-wash); box-shadow: inset 3px 0 var(--bad) }
.too-fast { color: var(--paper); background: var(--bad) }

.passes::before {
  content: "";
  position: absolute;
  top: calc(50% - 3px);
  left: 3px;
  width: 5px;
  height: 5px;
  background: var(--good);
  rotate: 45deg;
}
