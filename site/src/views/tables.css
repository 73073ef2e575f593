.tables { display: grid; grid-template-columns: minmax(0, 1fr); gap: 1rem }
section { padding: 0.9rem 1rem; background: var(--sheet); border: 1px solid var(--rule); border-radius: 8px }
section > h2 { margin: 0 0 0.4rem; font-size: 1.25rem }
