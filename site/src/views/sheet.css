/* Paper is white whatever the screen's theme is. */
.sheet { --paper: white; --fine-rule: #e2e2e2; --bold-rule: #bdbdbd; display: block; color-scheme: light }

text { fill: var(--ink) }
.top-line { display: flex; align-items: baseline; justify-content: space-between; gap: 16px; color: var(--ink); line-height: 28px; white-space: nowrap }
.name { overflow: hidden; text-overflow: ellipsis; font-family: var(--font-heading); font-weight: 700 }
.number { flex: none; font-size: 10.8px }
.small { font-size: 2.7px }
.right { text-anchor: end }
.flags { fill: var(--flag); font-weight: 700 }
.caution { fill: var(--flag) }
.border, .rule { fill: none; stroke: var(--ink); stroke-width: 0.15 }
.printed-arc { fill: none; stroke: var(--faint-ink); stroke-width: 0.15 }
