.add { margin-left: auto }
.problems { max-height: 460px; overflow-y: auto }
.problem, .all-clear { display: grid; gap: 6px; padding: 10px 14px 12px; border-top: 1px solid var(--rule) }
.problem { position: relative }
.problem h3 { padding-right: 40px }
.show { position: absolute; top: 10px; right: 14px; font-size: 12px }

h3 { display: flex; align-items: center; gap: 6px; margin: 0; font: 700 14px var(--font-sans); color: var(--bad) }
.all-clear h3 { color: var(--good) }
p { margin: 0; font-size: 13px; line-height: 1.35; color: var(--muted-foreground) }

.proposal {
  display: grid;
  justify-content: stretch;
  align-content: start;
  gap: 1px;
  padding: 7px 10px;
  font-size: 13px;
  line-height: 1.3;
  text-align: left;
  background: var(--shade);
  border: 1px solid var(--rule);
  border-radius: var(--radius);
  cursor: pointer;
}

.proposal:hover, .proposal:focus-visible { background: var(--trial-wash); border-color: var(--rail) }
small { font-size: 12px; color: var(--bad) }
small.muted { color: var(--muted-foreground) }
small.good { color: var(--good) }

@media print {
  .problems { max-height: none }
}
