.add { margin-left: auto }
p { margin: 0 14px 8px; font-size: 13px; color: var(--muted-foreground) }
ul { margin: 0 0 6px; padding: 0; list-style: none }
li { margin: 0; border-top: 1px solid var(--rule) }

.connection { display: flex; align-items: center; gap: 10px; width: 100%; padding: 5px 14px; text-align: left; color: var(--muted-foreground); border-radius: 0 }
.connection:hover { background: var(--shade) }
.what { display: grid; flex: 1; font-size: 13px; line-height: 1.3; color: var(--foreground); overflow-wrap: anywhere }
small { font-size: 12px; color: var(--muted-foreground) }
.mark { color: var(--good) }

.missed { background: var(--bad-wash) }
.missed small, .missed .mark { color: var(--bad) }
