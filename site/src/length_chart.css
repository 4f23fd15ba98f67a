.bar { position: relative; height: 0.6rem; isolation: isolate; pointer-events: none }
.band {
  position: absolute;
  inset-block: 0;
  min-width: 4px;
  border-radius: 2px;
  background: var(--mark);
  container-type: inline-size;
}
.band.is-unknown { background: var(--accent) }
.band.is-disputed { z-index: 1; background: repeating-linear-gradient(135deg, var(--mark) 0 4px, var(--soft) 4px 6px) }
.band span { display: none }
.needle { position: absolute; z-index: 3; inset-block: -4px; width: 2px; translate: -1px; border-radius: 1px; background: var(--foreground) }

.tall { height: 2.5rem }
.tall .band { display: grid; place-items: center; border-radius: 0; background: color-mix(in oklab, var(--mark) 26%, var(--card)) }
.tall .band.is-unknown { background: var(--secondary) }
.tall .band.is-disputed { background: repeating-linear-gradient(135deg, color-mix(in oklab, var(--mark) 36%, var(--card)) 0 6px, var(--soft) 6px 12px) }
.tall .needle { inset-block: -6px }
@container (min-width: 4.5rem) {
  .tall .band span { display: block; font-size: 0.8rem; font-weight: 600; color: var(--ink) }
}

/* Easy visits are circles along the top and difficult ones are diamonds along the bottom, so that
   neither hides the other, and they differ in more than color. */
.pin { display: inline-block; width: 0.7rem; height: 0.7rem; background: var(--mark); box-shadow: 0 0 0 2px var(--card) }
.pin.is-easy { top: -0.3rem; border-radius: 50% }
.pin.is-difficult { bottom: -0.3rem; rotate: 45deg; scale: 0.9 }
.bar .pin { position: absolute; z-index: 2; pointer-events: auto; margin-left: -0.35rem }

.chart { display: grid; gap: 1rem; direction: ltr }
.lane { display: grid; gap: 0.6rem }
.lane > p { display: flex; flex-wrap: wrap; align-items: center; gap: 0 0.75rem }
.lane strong { display: inline-flex; align-items: center; gap: 0.35rem; font-weight: 600 }
.axis { position: relative; height: 1rem; margin-block: -0.4rem -0.5rem; font-size: 0.75rem; color: var(--muted-foreground) }
.axis span { position: absolute; translate: -50% }
.key { display: flex; flex-wrap: wrap; gap: 0.25rem 1rem; font-size: 0.8rem }
.key span { display: inline-flex; align-items: center; gap: 0.4rem }
.key span:first-child { margin-inline-end: auto }
