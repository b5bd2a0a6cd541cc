/* Paper is white whatever the screen's theme is. */
.sheet { --paper: white; --fine-rule: #e2e2e2; --bold-rule: #bdbdbd; display: block; color-scheme: light }

text { fill: var(--ink) }
.name { font: 700 5px var(--font-heading) }
.small { font-size: 2.7px }
.source { font-weight: 700 }
.right { text-anchor: end }
.flags { fill: var(--flag); font-weight: 700 }
.caution { fill: var(--flag) }
.border, .rule { fill: none; stroke: var(--ink); stroke-width: 0.15 }
.printed-arc { fill: none; stroke: var(--faint-ink); stroke-width: 0.15 }
