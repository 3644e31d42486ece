.retired .name { color: var(--muted-foreground) }
