figure { margin: 0; container-type: inline-size }
figcaption { margin-block-start: 0.4rem; font-size: 0.875rem; text-align: center; color: var(--muted-foreground) }
ol { display: grid; grid-template-columns: repeat(8, 1fr); margin: 0; padding: 0; list-style: none }
li { --tone: var(--muted-foreground); display: grid; grid-template-rows: min(13cqw, 4rem) 1.3rem; place-items: center; margin: 0; padding-block: 0.45rem 0.2rem; color: var(--tone) }
small { font-size: 0.75rem; font-weight: 600; color: inherit }
.source { align-self: start; font-size: 0.7rem; font-style: italic; line-height: 1.1; text-align: center }
.disputed { font-size: min(0.75rem, 2.75cqw) }

/* Each size is a little wider than the last. */
b {
  display: grid; place-items: center; width: calc(min(8.6cqw, 2.5rem) * (1 + var(--step) * 0.05)); aspect-ratio: 1;
  border: 2px dotted var(--border); border-radius: 50%; font-weight: 400; line-height: 1;
}
.found-nothing:not(.possible) b { text-decoration: line-through }
li:not(.found-nothing) b, .possible b { border: 2px solid var(--tone); font-weight: 600 }
.found-tight { --tone: var(--tight) }
.found-loose { --tone: var(--loose) }
.found-both { --tone: var(--both) }

/* The sizes that remain share one rounded strip. */
.possible { --tone: var(--primary-text); background: color-mix(in oklab, var(--primary) 10%, transparent) }
.possible b { background: var(--card) }
.possible:first-child, li:not(.possible) + .possible { border-start-start-radius: 14px; border-end-start-radius: 14px }
.possible:not(:has(+ .possible)) { border-start-end-radius: 14px; border-end-end-radius: 14px }
.suggested b { border-color: var(--primary); background: var(--primary); color: var(--primary-foreground) }
