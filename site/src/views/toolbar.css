.toolbar { --gap: 0.25rem; margin-left: auto; }
.example { display: grid; padding: 0.35rem 0; line-height: 1.3; text-align: start; }
.example b { font-weight: 600; }
.example small { color: var(--muted-foreground); }
