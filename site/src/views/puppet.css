.puppet { opacity: 0.6; pointer-events: none; stroke: light-dark(#6b4a2b, #16100a); stroke-linejoin: round }
.puppet :is(path, circle) { vector-effect: non-scaling-stroke; stroke-width: 1.3 }
.wood { fill: #e9c594 }
.coat { fill: #c4644a }
.lace { fill: #fffaf0 }
.brass { fill: #e3b341 }
.cheek { fill: #e2917a; stroke: none }
.eye { fill: #2b2620 }
.carving { fill: none; stroke-linecap: round }
.pointer { fill: var(--strong-highlight); stroke: var(--grip); stroke-width: 1.5; pointer-events: none }
