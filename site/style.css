@import "stet/look";

/* The build works out the page's colors from this one, which is a spruce green. */
@palette { color: #1f6b5c; gray: warm }

:root {
  --radius: 12px;
  --font-heading: "Iowan Old Style", "Palatino Linotype", Georgia, "Liberation Serif", serif;
  --tight: light-dark(#b4491a, #f5a077);
  --loose: light-dark(#2563a8, #8dbdf5);
  --both: light-dark(#8a3f9e, #d9a3ea);
}

h1 { font-size: 2rem; font-weight: 500; letter-spacing: -0.015em }
h2 { font-family: var(--font-heading); font-size: 1.35rem; font-weight: 500 }
small { color: var(--muted-foreground) }
.card.stack > * { margin-block: 0 }
.card .alert { max-width: none }

/* The frame */
.logo { width: 1.25rem; aspect-ratio: 1; border: 3.5px solid var(--primary); border-radius: 50%; flex: none }
.account-link { display: flex; align-items: center; gap: 0.5rem; color: inherit; text-decoration: none }
.back { display: inline-flex; align-items: center; gap: 0.35rem; width: fit-content; font-size: 0.9rem; text-decoration: none }
.short-form { max-width: 30rem }

/* Signing in */
.welcome { display: grid; grid-template-columns: minmax(0, 34rem) 24rem; place-content: center; align-items: center; gap: 2rem 5rem; min-height: 100dvh; padding: 1.5rem }
.pitch { display: grid; gap: 1.25rem }
.pitch > * { margin: 0 }
.pitch .brand { display: flex; align-items: center; gap: 0.6rem; font: 600 1.1rem var(--font-heading) }
.pitch h1 { font-size: clamp(2rem, 4vw, 3.1rem); line-height: 1.08 }
.pitch .muted { font-size: 1.1rem }
@media (max-width: 62rem) { .welcome { grid-template-columns: minmax(0, 24rem) } }
.sign-in { width: 100%; max-width: 24rem; margin-inline: auto }
.signed-out { visibility: hidden }
.sign-in-again { width: 26rem; border: 0; background: none; box-shadow: none }
.sign-in-again[open] { display: grid; gap: 1rem }
.sign-in-again > .row { order: -1 }
.sign-in-again::backdrop { background: var(--background) }
fieldset[name=code] { display: contents }

/* Radio buttons that are drawn as tiles. Each covers its tile unseen, so it still takes the clicks. */
.choices { display: grid; gap: 0.5rem; padding: 0; border: 0; min-width: 0 }
.choices legend { padding: 0; margin-block-end: 0.5rem }
.choices label > :not(input) { grid-column: 1 }
.choices .field-error { grid-column: 1 / -1 }
.choices label {
  position: relative; display: grid; grid-template-columns: 1fr; justify-items: center; align-content: center;
  gap: 0.25rem; padding: 0.6rem 0.25rem; border: 1px solid var(--input); border-radius: 10px; background: var(--card);
}
.choices input { position: absolute; inset: 0; z-index: 1; width: 100%; height: 100%; margin: 0; opacity: 0; cursor: pointer }
.choices label:hover { background: var(--muted) }
.choices label:has(:checked) {
  border-color: var(--primary); box-shadow: inset 0 0 0 1px var(--primary);
  background: color-mix(in oklab, var(--primary) 10%, var(--card));
}
.choices label:has(:focus-visible) { outline: 2px solid var(--ring); outline-offset: 2px }
.choices.sizes { grid-template-columns: repeat(8, 1fr); gap: 0.3rem }
.choices.finishes { grid-template-columns: repeat(4, 1fr); --ring-size: 2rem }

/* Rings */
.serial { font-family: ui-monospace, monospace; font-size: 0.8rem; letter-spacing: 0.04em; color: var(--muted-foreground) }
.ring-picture { position: relative; display: grid; place-items: center; flex: none; width: var(--ring-size, 4.5rem); aspect-ratio: 1 }
.ring-picture b { font: 500 calc(var(--ring-size, 4.5rem) * 0.36) / 1 var(--font-heading); font-variant-numeric: lining-nums }
.ring-picture::before {
  content: ""; position: absolute; inset: 0; border-radius: 50%;
  background: conic-gradient(from 20deg, var(--shade), var(--shine) 14%, var(--shade) 36%, var(--shine) 62%, var(--shade) 82%);
  mask: radial-gradient(closest-side, transparent 72%, black 75%);
}
.finish-silver { --shade: #8d949b; --shine: #e6e9ec }
.finish-graphite { --shade: #2c2f33; --shine: #858b93 }
.finish-gold { --shade: #b08626; --shine: #f5e2a2 }
.finish-copper { --shade: #a55a38; --shine: #f3c4a8 }

.how-it-works { display: grid; grid-template-columns: repeat(auto-fit, minmax(15rem, 1fr)); gap: 1rem; padding: 0; list-style: none; counter-reset: step }
.how-it-works li { margin: 0; counter-increment: step }
.how-it-works li::before { content: counter(step); display: grid; place-items: center; width: 2.75rem; aspect-ratio: 1; margin-block-end: 1rem; border: 3px solid var(--primary); border-radius: 50%; font-weight: 600 }
.how-it-works p { color: var(--muted-foreground) }

.ring-cards { display: grid; grid-template-columns: repeat(auto-fill, minmax(min(100%, 21rem), 1fr)); gap: 1rem; padding: 0; list-style: none }
.ring-card { --ring-size: 8.5rem; position: relative; display: grid; grid-template-rows: auto 1fr auto; justify-items: center; gap: 1.25rem; margin: 0; padding-block-start: 2rem }
.ring-card > div { display: grid; justify-items: center; align-content: start; gap: 0.4rem; min-width: 0 }
.next-step { display: flex; align-items: center; justify-content: center; gap: 0.35rem; width: 100%; padding-block-start: 1rem; border-block-start: 1px solid var(--border); font-weight: 600; color: var(--primary-text) }
@media (max-width: 36rem) { .ring-card { --ring-size: 5rem; gap: 0.75rem; padding-block-start: 1.25rem } }
.ring-card > div > * { margin: 0 }
.ring-card h2 a { color: inherit; text-decoration: none }
.ring-card h2 a::after { content: ""; position: absolute; inset: 0 }
.ring-card:hover { border-color: var(--primary) }
.ring-heading, .file-heading { justify-content: start; gap: 1.25rem; flex-wrap: nowrap }
.ring-heading hgroup { flex: 1 }

/* Saying how a ring fits */
.fitting { display: grid; grid-template-columns: minmax(0, 5fr) minmax(0, 6fr); gap: 1rem; align-items: start }
.fitting > .empty { align-self: stretch }
.finger-panel > .row { --gap: 0.5rem 1.25rem }
.choices.fits { grid-template-columns: 1fr 1fr }
.choices.fits label { justify-items: start; align-content: start; padding: 0.75rem 0.9rem }
.choices .found-tight strong { color: var(--tight) }
.choices .found-loose strong { color: var(--loose) }
.choices .found-both strong { color: var(--both) }
.choices .found-good strong { color: var(--primary-text) }
@media (max-width: 52rem) { .fitting { grid-template-columns: minmax(0, 1fr) } }

/* The sizing kit */
.kit-tip { --gap: 0.5rem; padding: 0.75rem 1rem; border-radius: 10px; background: color-mix(in oklab, var(--primary) 10%, var(--card)) }
.kit-tip p { margin: 0 }
.kit-tip .row { --gap: 0.5rem 1.25rem }
.reason { white-space: pre-wrap; overflow-wrap: anywhere }
.marks .choices { grid-template-columns: 1.5rem 2.5rem repeat(4, 1fr); align-items: center; gap: 0.3rem; margin-block-end: 0.3rem }
.marks .choices label { padding-block: 0.45rem; font-size: 0.875rem }

/* What's on offer, and how far a request has got */
.offer { --gap: 0.75rem; padding-block-start: 1rem; border-block-start: 1px solid var(--border) }
.offer h3 { font: 500 1.6rem / 1.2 var(--font-heading); color: var(--primary-text) }
.offer p { margin: 0 }
.second-choice { padding-block-start: 1rem; border-block-start: 1px solid var(--border) }
.alternatives { display: grid; grid-template-columns: repeat(auto-fit, minmax(9.5rem, 1fr)); gap: 0.5rem }
.alternatives button { display: grid; align-content: space-between; gap: 0.2rem; padding: 0.7rem 0.8rem; border: 1px solid var(--primary); border-radius: 10px; text-align: start }
.alternatives button:hover { background: color-mix(in oklab, var(--primary) 10%, var(--card)) }
blockquote { margin: 0; padding: 0.75rem 1rem; border: 0; border-radius: 10px; background: var(--muted); color: var(--foreground); white-space: pre-wrap; overflow-wrap: anywhere }
.steps { display: grid; grid-auto-flow: column; grid-auto-columns: 1fr; gap: 0.4rem; margin: 0; padding: 0; list-style: none }
.steps li { display: grid; grid-template-rows: auto 1fr auto; margin: 0; color: var(--muted-foreground) }
.steps li::before { content: ""; height: 5px; margin-block-end: 0.5rem; border-radius: 3px; background: var(--border) }
.steps .done { color: var(--foreground) }
.steps .done::before { background: var(--primary) }

/* A customer's file */
.file { display: grid; grid-template-columns: minmax(0, 3fr) minmax(0, 2fr); gap: 1rem; align-items: start }
.file-heading .avatar { width: 3.5rem; height: 3.5rem; font-size: 1.3rem }
.ring-rows { --ring-size: 2.5rem }
.ring-rows li { flex-wrap: wrap; align-items: center }
.ring-rows li > div { flex: 1 0 14rem }
@media (max-width: 36rem) { .ring-rows .badge { margin-inline-start: 3.25rem } }
@media (max-width: 52rem) { .file { grid-template-columns: minmax(0, 1fr) } }
.task { border-color: var(--primary) }

/* Tables */
.table-bar { display: flex; flex-wrap: wrap; align-items: center; justify-content: space-between; gap: 0.75rem }
.table-bar [role=tablist] { flex-wrap: wrap; row-gap: 0 }
.row-link { font-weight: 600; color: var(--primary-text) }

/* Private notes look like paper, so that nobody takes them for a message to the customer. */
.notes { background: light-dark(#fdf6e0, #29261c) }
.notes h2 { display: flex; align-items: center; gap: 0.5rem }
.notes form { gap: 0.5rem }
.note { padding-block-start: 0.75rem; border-block-start: 1px solid var(--border) }
.note > p { margin: 0; white-space: pre-wrap; overflow-wrap: anywhere }

.timeline { margin: 0; padding: 0; list-style: none }
.timeline li { position: relative; margin: 0 0 0 0.25rem; padding: 0 0 0.9rem 1.1rem; border-inline-start: 1px solid var(--border) }
.timeline li:last-child { padding-block-end: 0; border-color: transparent }
.timeline li::before { content: ""; position: absolute; inset: 0.2rem auto auto -5px; width: 9px; height: 9px; border: 2px solid var(--primary); border-radius: 50%; background: var(--card) }
.timeline p { margin: 0; line-height: 1.25; overflow-wrap: anywhere }
