.textures { position: absolute; width: 0; height: 0 }

.chassis { fill: #3a414b; stroke: #0b0d10 }
.look-server .chassis { fill: #77808c }
.look-network .chassis { fill: #2d4d6e }
.look-patch .chassis, .look-strip .chassis { fill: #262b32 }
.look-shelf .chassis { fill: #1b1f25 }

.texture { fill: url(#vents) }
.look-storage .texture { fill: url(#bays) }
.look-network .texture, .look-patch .texture { fill: url(#jacks) }
.look-strip .texture { fill: url(#outlets) }
.look-battery .texture { fill: url(#louvers); opacity: 0.6 }

.back:not(.look-shelf) .chassis { fill: #363c45 }
.back .texture { fill: url(#vents); opacity: 0.45 }

.heat { fill: #fb7141 }
.tape { fill: #f5f3ea }
.back .tape { fill: #b9bec6 }
.name { font: 600 13px var(--font-mono); fill: #14171b; text-anchor: middle }
.bolt { fill: #e8c15a; stroke: #4d3b0b }
.slot { stroke: #4d3b0b; stroke-width: 1.2 }
