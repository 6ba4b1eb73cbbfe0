.valley { display: grid; grid-template-columns: 150px minmax(0, 1fr); overflow: hidden }
.controls { display: flex; flex-wrap: wrap; align-content: center; align-items: center; gap: 4px 10px; padding: 6px 14px }
.controls input { flex: 1 1 110px; min-width: 0 }
[role=timer] { min-width: 68px; font-size: 24px; font-weight: 700; font-variant-numeric: tabular-nums }

.scene { display: block; width: 100%; height: 100%; background: linear-gradient(var(--sky) 50%, var(--field) 0) }
.sky-day { color-scheme: light; --sky: #dcecf0; --far: #b9d3cf; --near: #a3c49c; --field: #dde5b8; --glass: #f4fafc }
.sky-dusk { color-scheme: light; --sky: #f8d6b0; --far: #d2b3b0; --near: #aab08b; --field: #dcd3a4; --glass: #fff3c4 }
.sky-night { color-scheme: dark; --sky: #17203b; --far: #26335a; --near: #23403f; --field: #2b3d33; --glass: #fffbe0 }

.sky, .far, .near, .field { transition: fill 1s }
.sky { fill: var(--sky) }
.far { fill: var(--far) }
.near { fill: var(--near) }
.field { fill: var(--field) }

.rail { fill: none; stroke: light-dark(#5d5a4e, #a5a99c); stroke-width: 2; stroke-linejoin: round }
.blocked { stroke: #e2352a; stroke-width: 6; stroke-linecap: round }
.wall { fill: light-dark(#fbf5e6, #cdb978) }
.roof { fill: light-dark(#55606b, #10151f) }
.name { font-size: 11px; font-weight: 700; fill: light-dark(#2b3527, #e2e8d8) }
.halt .name { font-weight: 400 }
.tight .name { font-size: 14px }
.tight .halt .name { display: none }

.body { fill: var(--car); stroke: var(--glass); stroke-width: 0.6 }
.wheels { stroke: #23261f; stroke-width: 4; stroke-linecap: round }
.windows { stroke: var(--glass); stroke-width: 4.5 }
.railcar text { font-size: 9.5px; font-weight: 700; fill: light-dark(white, #17203b) }

@media (max-width: 700px) {
  .valley { grid-template-columns: minmax(0, 1fr) }
}

@media (prefers-color-scheme: dark) {
  .scene:not(.sky-night) { filter: brightness(0.8) }
}
