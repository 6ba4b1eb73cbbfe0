.scroller { position: relative; overflow-x: auto; scroll-padding-left: 130px }

table { width: 100%; margin: 0; border-collapse: separate; border-spacing: 0 }
th, td { height: auto; padding: 0; border: 0; white-space: nowrap; vertical-align: middle }
tr { --row: var(--paper); background: var(--row) }
tr.passing { --row: var(--shade) }

.station {
  position: sticky;
  left: 0;
  z-index: 2;
  width: 120px;
  padding: 0 8px 0 14px;
  font-size: 12px;
  font-weight: 400;
  text-align: left;
  color: var(--muted-foreground);
  background: var(--row);
}

/* The stations' names have a route map beside them, with a ring at each passing station. */
tbody .station { padding-left: 33px; font-size: 13px; color: var(--foreground) }
.passing .station { font-weight: 700 }
tbody .station::before, tbody .station::after { content: ""; position: absolute; background: var(--rail) }
tbody .station::before { inset: 0 auto 0 19px; width: 2px }
tbody tr:first-child .station::before { top: 50% }
tbody tr:last-child .station::before { bottom: 50% }
tbody .station::after { top: 50%; left: 20px; width: 6px; height: 6px; border-radius: 50%; translate: -50% -50% }
tbody .passing .station::after { width: 13px; height: 13px; border: 2px solid var(--rail); background: var(--paper) }

.train {
  padding: 4px 0;
  line-height: 1.25;
  text-align: center;
  color: var(--car, var(--muted-foreground));
  border-top: 3px solid var(--car, var(--rule));
  border-left: 1px solid var(--rule);
}

.train.current { color: var(--paper); background: var(--car) }
.train strong { font-size: 13px }
.train small { display: flex; align-items: center; justify-content: center; font-size: 11px; color: inherit }

/* This has its line even when it's empty, so that a preview moves no button from under the pointer. */
.days { display: block; min-height: 1.25em; font-size: 10px }
.current .days { color: inherit }

.next { height: 38px; font-size: 12px; line-height: 1.2; text-align: center; color: var(--car); border-left: 1px solid var(--rule) }
.next small { display: block; font-size: 11px; font-weight: 400; color: var(--muted-foreground) }
.no-car { font-weight: 700; color: var(--bad) }
thead th { border-bottom: 1px solid var(--rule) }
tfoot th, tfoot td { border-top: 1px solid var(--rule) }

.legend { display: flex; flex-wrap: wrap; gap: 2px min(14px, 2vw); margin: 0 0 0 auto; padding: 0; list-style: none; font-size: 12px; color: var(--muted-foreground) }
.legend li { margin: 0 }
.legend b { color: var(--foreground) }
.pass { color: var(--good) }
.clash, .fast { padding: 1px 5px; border-radius: 3px }
.clash { color: var(--bad); background: var(--bad-wash) }
.fast { color: var(--paper); background: var(--bad) }

/* Paper can't scroll, so the text shrinks until every column fits. */
@media print {
  .scroller { container-type: inline-size }
  table { --print-size: min(10px, (100cqw - 130px) / var(--columns) / 3.6); table-layout: fixed }
  .train, .train strong, .train small, .next, .next small { font-size: calc(0.9 * var(--print-size)); white-space: normal }
  .train small { flex-wrap: wrap }
  .days { font-size: calc(0.7 * var(--print-size)); overflow-wrap: anywhere }
  .station { white-space: normal; overflow-wrap: anywhere }
}
