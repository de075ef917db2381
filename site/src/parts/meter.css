.meter {
  display: inline-flex;
  align-items: center;
  gap: 2px;
  color: var(--muted-foreground);
  font-size: 0.8rem;
  white-space: nowrap;
}

.meter span { margin-inline-start: 0.3rem; }

i { width: 4px; height: 12px; border-radius: 1px; background: var(--border); }
i.lit { background: var(--primary-text); }
