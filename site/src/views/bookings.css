.link { text-align: start; white-space: normal }
.linked { display: block; color: var(--muted-foreground) }
