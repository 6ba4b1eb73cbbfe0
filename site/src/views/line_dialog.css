.line-dialog { width: 680px; max-width: calc(100vw - 16px) }
form { gap: 12px }
.settings { display: grid; grid-template-columns: repeat(auto-fit, minmax(140px, 1fr)); align-items: end; gap: 10px }
.effects { display: flex; flex-wrap: wrap; align-items: center; gap: 4px 8px; min-height: 26px }

.stations :global(td) { height: auto; padding: 2px 6px }
.stations :global(th) { padding-inline: 6px }
.stations input:not(.minutes, [type=checkbox]) { width: 100%; min-width: 104px }
.minutes { width: 52px; text-align: right }
