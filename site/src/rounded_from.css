.entered { color: var(--muted-foreground); font-size: 0.7rem; }
