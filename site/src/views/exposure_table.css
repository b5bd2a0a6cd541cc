.marks :global(:is(th, td)) { height: auto; padding: 0.3rem 0.5rem }
.hold { color: var(--ones) }
.hold.held { color: var(--twos) }
.flag, .overheld { display: block; color: var(--flag); font-size: 0.85em; white-space: nowrap }
.overheld { white-space: normal }

@media print {
  .marks :global(:is(th, td)) { padding-block: 0.6mm }
  .flag { display: inline; margin-left: 0.6em }
}
