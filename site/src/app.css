main { display: grid; gap: 12px; padding: 12px 12px 72px }

.work, aside { display: grid; gap: 12px; align-content: start; min-width: 0 }

@media screen and (min-width: 1000px) {
  main { grid-template-columns: minmax(0, 1fr) 320px }
}
