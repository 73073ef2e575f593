.part > button { justify-self: start }

.order-notice {
  display: flex;
  flex-wrap: wrap;
  align-items: center;
  gap: 0.4rem 1rem;
  margin-bottom: 0.875rem;
  padding: 0.5rem 0.75rem;
  background: var(--sheet);
  border: 1px solid var(--rule);
  border-radius: 8px;
  font-size: 0.88rem;
}

.order-notice p { margin: 0 auto 0 0; font: 1rem var(--font-heading) }
.order-notice label { margin: 0; font-size: inherit }
