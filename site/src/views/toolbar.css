.toolbar {
  position: sticky;
  top: 0;
  z-index: 4;
  display: flex;
  align-items: center;
  gap: 0.25rem;
  height: var(--toolbar-height);
  padding-inline: var(--page-margin);
  background: var(--sheet);
  border-bottom: 1px solid var(--rule);
}

.wordmark { display: flex; align-items: center; gap: 0.6rem; margin-right: auto; font: 1.1rem var(--font-heading) }

.capital {
  width: 1.9rem;
  border-radius: 3px;
  background: #9a2f22;
  box-shadow: inset 0 0 0 2px #9a2f22, inset 0 0 0 3px #e9c46a;
  color: #f8e7b0;
  font-size: 1.25rem;
  font-weight: 700;
  line-height: 1.9rem;
  text-align: center;
}
