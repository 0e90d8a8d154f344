.history { margin: 0; padding: 0; list-style: none }
.history > li { position: relative; display: flex; align-items: start; gap: .85rem; margin: 0; padding-bottom: 1.25rem }
.history > li:not(:last-child)::before {
  content: ""; position: absolute; inset: 1.9rem auto .15rem calc(.875rem - 1px);
  border-inline-start: 2px solid var(--border);
}

.marker {
  flex: none; display: grid; place-items: center; width: 1.75rem; height: 1.75rem; border-radius: 50%;
  background: var(--secondary); color: var(--muted-foreground);
}
.event-want > .marker { background: var(--primary); color: var(--primary-foreground) }
.event-send > .marker { background: var(--selected); color: var(--primary-text) }
.event-report > .marker { background: var(--success-soft); color: var(--success) }
.event-restart > .marker { background: var(--warning-soft); color: var(--warning) }

.event { flex: 1; min-width: 0; display: grid; gap: .35rem; padding-top: .15rem }
.event p { margin: 0 }
.note { color: var(--muted-foreground); font-style: italic; overflow-wrap: anywhere }

.items { display: flex; flex-wrap: wrap; gap: .35rem; margin: 0; padding: 0; list-style: none }
.items li { margin: 0; padding: .1rem .55rem; border-radius: var(--radius); background: var(--secondary); font-size: .875rem }
.items small { color: inherit }
.items .remark-gone_back { background: var(--destructive-soft); color: var(--destructive) }
.items .remark-not_wanted { background: var(--warning-soft); color: var(--warning) }
.items .remark-struck_out { color: var(--muted-foreground) }
.remark-struck_out .value, .event-strike .value { text-decoration: line-through }
