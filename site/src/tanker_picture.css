/* These colors are the scene's own, so they don't change in dark mode. */
.scene { flex: none; width: 19rem; max-width: 100%; height: auto; border-radius: var(--radius) }
.daylight-sky { --sky: #cfe6fa; --road: #66717f; --lamp: #f8c33c; --tank: #ffffff; --cab: #1d4e89 }
.dark-sky { --sky: #16233f; --road: #323c4e; --lamp: #e9edf5; --tank: #c5cedb; --cab: #4d86cc }
.sky { fill: var(--sky) }
.road { fill: var(--road) }
.lamp { fill: var(--lamp) }
.beam { fill: #ffe9a3; opacity: 0.45 }
.tank { fill: var(--tank) }
.cab, .stripe { fill: var(--cab) }
.window { fill: var(--sky) }
.chassis { fill: #46505f }
.wheel { fill: #aab3c0; stroke: #0d1119; stroke-width: 3 }
.measure { fill: none; stroke: #fff; stroke-width: 0.75 }
text { fill: #fff; font-size: 9px; font-weight: 600; text-anchor: middle }
