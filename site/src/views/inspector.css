.inspector { display: grid; grid-template-columns: minmax(0, 1fr); gap: 0.9rem; outline: none }
.inspector > header { display: flex; align-items: center }
hgroup { margin-right: auto }
hgroup p { margin: 0; font-size: 0.85rem }
h2 { margin: 0; font-size: 1.4rem }

.status-field { display: grid; gap: 0.35rem }
.statuses { display: flex; flex-wrap: wrap; gap: 0.25rem }
.statuses button { flex: 1 1 auto; padding-inline: 0.35rem }
.statuses [aria-pressed="true"] { background: var(--ink); border-color: var(--ink); color: var(--sheet) }
