.hands { --skin: color-mix(in oklab, var(--foreground) 11%, var(--card)); display: grid; grid-template-columns: 1fr 1fr; gap: 1.25rem; width: 100%; max-width: 30rem; margin-inline: auto }
figure { margin: 0 }
figcaption { margin-block-start: 0.5rem; font-size: 0.85rem; text-align: center; color: var(--muted-foreground) }

/* These positions draw a left hand. The right is its mirror image, apart from the numbers. */
.hand { position: relative; aspect-ratio: 5 / 6; direction: ltr }
.right, .right .band { scale: -1 1 }
.palm { position: absolute; inset: 50% 23.5% 0 9%; border-radius: 14% 8% 36% 44%; background: var(--skin); pointer-events: none }
.finger {
  position: absolute; bottom: 38%; width: 16%; min-width: 0; min-height: 0; padding: 0;
  border-radius: 999px; background: var(--skin); transform-origin: 50% 90%; cursor: pointer;
}
.little { left: 9.5%; height: 42%; width: 14.5%; rotate: -11deg }
.ring { left: 25.5%; height: 54%; rotate: -5deg }
.middle { left: 42.5%; height: 60% }
.index { left: 59.5%; height: 54%; rotate: 6deg }
.thumb { left: 53%; bottom: 4%; height: 54%; width: 18%; rotate: 36deg }
.finger:hover { background: linear-gradient(color-mix(in oklab, var(--primary) 35%, var(--skin)) 45%, var(--skin) 82%) }
.finger[aria-pressed=true] { background: linear-gradient(var(--primary) 45%, var(--skin) 82%) }

/* The nail. */
.finger::before { content: ""; position: absolute; inset: 0.4rem 24% auto; aspect-ratio: 5 / 6; border-radius: 50% 50% 38% 38%; background: var(--card); opacity: 0.55 }

.band {
  position: absolute; inset: auto -2px 33%; padding-block: 0.2rem; border-radius: 5px;
  font-size: 0.8rem; font-weight: 700; line-height: 1; text-align: center; background: #e8c66a; color: #33270a;
}
.thumb .band { bottom: 55% }
.band.fits { background: #a9e5cd; color: #0b3a2b }
.band.closed { background: #a63d2a; color: white }
