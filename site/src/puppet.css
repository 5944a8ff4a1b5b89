.lighting { position: absolute; width: 0; height: 0 }
.plate, .puppet { display: block; width: 100% }
path { stroke-linecap: round; stroke-linejoin: round }

.coat { fill: url(#oilskin); filter: brightness(0.86) }
.hood { fill: url(#oilskin) }
.hood-lining { fill: #4a2a0c; stroke: #ffe283; stroke-width: 3 }
.hair { fill: #8f3a1c }
.scarf { fill: #b8392f }
.cord { fill: none; stroke: #fbf1d8; stroke-width: 3 }

.skin { stroke: #6b341c55; stroke-width: 1.2 }
.seam { fill: none; stroke: #7a3d20; stroke-opacity: 0.3; stroke-width: 0.8 }
.freckles { stroke: #a9572f; stroke-opacity: 0.6; stroke-width: 2 }
.eye, .teeth { fill: #fffaf0 }
.iris { fill: #16120f; stroke: #2c6f73; stroke-width: 4 }
.lid { stroke: #9c5a3a; stroke-width: 0.7 }
.lid.upper { stroke: #6b341c; stroke-width: 1.3 }
.brow { fill: none; stroke: #6d2810; stroke-width: 5.5 }
.nose { fill: #e58f72 }
.shine { fill: #fff; opacity: 0.45 }
.lips { fill: none; stroke: #d3705c; stroke-width: 6 }
.mouth { fill: #3d1013; stroke: #5c1f1c; stroke-width: 2 }
.tongue { fill: #d9605f }
