.forecast { padding: .6rem .8rem; border-radius: var(--radius); background: color-mix(in srgb, var(--primary) 14%, transparent) }
