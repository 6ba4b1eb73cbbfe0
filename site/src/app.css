.page { display: flex; flex-direction: column; min-height: 100dvh }

main { display: grid; flex: 1; align-content: start; gap: 12px; padding: 12px }

.work, aside { display: grid; gap: 12px; align-content: start; min-width: 0 }

@media screen and (min-width: 1000px) {
  main { grid-template-columns: minmax(0, 1fr) 320px }
}

/* In one column, the problems come straight after the grid. */
@media screen and (max-width: 999px) {
  .work, aside { display: contents }
  main :global(.later) { order: 1 }
}
