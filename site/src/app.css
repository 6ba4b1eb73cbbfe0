main { display: grid; gap: 12px; padding: 12px }

.work { display: grid; gap: 12px; align-content: start; min-width: 0 }
