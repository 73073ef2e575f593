.queries { display: grid; grid-template-columns: minmax(0, 1fr); gap: 0.9rem; outline: none }
h2 { display: flex; align-items: center; gap: 0.5rem; margin: 0; font-size: 1.4rem }
.badge { font-family: var(--font-sans) }

.all-clear { display: flex; gap: 0.5rem; margin: 0; color: var(--verdigris) }

.query { padding-left: 0.75rem; border-left: 3px solid var(--rubric); overflow-wrap: anywhere }
.query.is-explained { border-color: var(--verdigris) }
.query p { margin: 0 }
.query h3 { margin: 0.1rem 0 0.15rem; font-size: 1.02rem; line-height: 1.25 }
.topic, .topic button { font-size: 0.8rem }
.topic, .advice { color: var(--muted-foreground) }
.advice { font-size: 0.82rem; line-height: 1.4 }
