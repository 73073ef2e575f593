.marks { margin: 0; padding: 0; list-style: none }
.marks li { display: flex; align-items: center; margin: 0; font-size: 0.88rem }
.at { min-width: 3.4rem; font-family: var(--font-heading); font-size: 1rem; font-weight: 700 }
.what { flex: 1; min-width: 0; overflow-wrap: anywhere }

.new-marks { display: grid; grid-template-columns: repeat(3, auto); gap: 0.25rem }
.new-marks button { padding-inline: 0.25rem }

.point { display: grid; grid-template-columns: repeat(3, minmax(0, 1fr)); align-items: start; gap: 0.75rem }
