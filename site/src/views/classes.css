.class-list { min-height: 16rem; max-height: 26rem }
.names { margin: 0; padding-inline-start: 2rem }
.names li { margin: 0; padding: 0.2rem 0; border-bottom: 1px solid var(--border); overflow-wrap: anywhere }
.names li::marker { color: var(--muted-foreground); font-size: 0.8rem }
.doubt { display: block }
