/* Its size is fixed, so that a count that appears in a preview moves nothing under the pointer. */
.day-switch { display: grid; grid-template-columns: repeat(2, minmax(0, 1fr)); width: min(100%, 320px) }
button { min-width: 0; padding-inline: 4px; white-space: nowrap }
small { font-size: 11px; font-weight: 700; color: var(--bad) }
