.line-dialog { width: 460px; max-width: calc(100vw - 12px); padding-inline: min(24px, 3.5vw) }
form { gap: 12px }
.effects { display: flex; flex-wrap: wrap; align-items: center; gap: 4px 8px; min-height: 26px }

.stations :global(td) { height: auto; padding: 2px }
.stations :global(th) { padding-inline: 2px }
.stations input:not(.minutes, [type=checkbox]) { width: 100%; min-width: 104px }
.stations :global(td:nth-child(4)), .stations :global(th:nth-child(4)) { padding-left: 12px }
.minutes { width: 42px; padding-inline: 6px; text-align: right }
