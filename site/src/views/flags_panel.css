.flags { outline: none }
h2 { display: flex; align-items: center; gap: 0.4rem; color: var(--flag) }
h2.clear { color: var(--twos) }
ul { display: grid; gap: 0.4rem; margin: 0; padding: 0; list-style: none }
li { display: flex; align-items: center; justify-content: space-between; gap: 0.6rem; margin: 0 }
li > button { flex: none }
