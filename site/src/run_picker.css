ul { display: grid; gap: 0.5rem; margin: 0; padding: 0; list-style: none }
h3 { margin-block: 1rem -1.5rem }

.offer {
  display: flex;
  flex-wrap: wrap;
  align-items: center;
  gap: 0.5rem 0.75rem;
  padding: 0.75rem 1rem;
  border: 1px solid var(--border);
  border-radius: var(--radius);
  background: var(--card);
}

.offer > div { flex: 1 1 13rem }
.offer p { margin: 0; color: var(--muted-foreground); overflow-wrap: anywhere }
.offer.refused { border-style: dashed; background: none; color: var(--muted-foreground) }
.offer.previewed { border-color: var(--ring) }
