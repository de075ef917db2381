.notice {
  display: flex;
  flex-wrap: wrap;
  align-items: center;
  gap: 0.6rem 1rem;
  padding: 0.7rem 1rem;
  border-radius: 0.5rem;
  background: var(--warning-soft);
}

.notice p { flex: 1 1 20rem; font-size: 0.92rem; }
.notice button { background: var(--card); box-shadow: 0 0 0 1px var(--input); }
