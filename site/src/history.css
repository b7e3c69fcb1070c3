.history { margin: 0; padding: 0 0 0 0.3rem; list-style: none }
li { position: relative; margin: 0; padding: 0 0 1rem 1.2rem; border-left: 2px solid var(--border); overflow-wrap: anywhere }
li:last-child { padding-bottom: 0; border-color: transparent }
li::before { content: ""; position: absolute; top: 0; left: -7px; width: 12px; height: 12px; border-radius: 50%; background: var(--input) }
li:last-child::before { background: var(--primary) }
li p { position: relative; top: -0.2rem; margin: 0; line-height: 1.25 }
small { display: block }
blockquote { margin: 0.4rem 0 0; padding: 0.5rem 0.75rem; border: 0; border-radius: var(--radius); background: var(--muted); color: inherit; white-space: pre-line }
.latest-note { overflow-wrap: anywhere; white-space: pre-line }
bdi { white-space: normal }
