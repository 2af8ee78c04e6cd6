.histogram { display: grid; flex: 1; width: 100%; grid-template-columns: repeat(9, 1fr); gap: 0.25rem; padding-top: 1.25rem; text-align: center }
.histogram small, .axis small, .answer small { color: var(--muted-foreground) }
.column { display: grid; grid-template-rows: minmax(5.5rem, 1fr) auto }
.shaft { position: relative; border-bottom: 1px solid var(--border) }
.fill { position: absolute; inset: auto 0 0; border-radius: 0.25rem 0.25rem 0 0; background: var(--chart-1) }
.fill i { position: absolute; inset: auto 0 100%; font-size: 0.8rem; font-style: normal }

.plot h3 { margin-bottom: 0.5rem; font-size: 1.15rem }
.strip { display: grid; grid-template-columns: 5.25rem 1fr 2.4rem; align-items: center; gap: 0.4rem }
.strip > :last-child { text-align: end }
.answer { display: grid; color: var(--tone); font-size: 0.92rem; font-weight: 600; line-height: 1.2 }
.answer small { font-weight: 400 }

.lane { position: relative; display: grid; grid-template-columns: repeat(9, minmax(0, 1fr)); text-align: center }
.strip:not(.axis) .lane { min-height: 3rem; border-bottom: 1px solid var(--border) }
.cell { position: relative; display: flex; flex-wrap: wrap; place-content: center; gap: 2px; padding-block: 0.4rem }
.dot { width: 0.7rem; height: 0.7rem; border-radius: 50%; background: var(--tone); box-shadow: 0 0 0 1px var(--card) }
.tick { position: absolute; inset-block: 0.3rem; width: 2px; margin-left: -1px; background: var(--tone) }

.gap {
  position: absolute;
  inset-block: 0.3rem;
  border-right: 2px dashed var(--beetroot);
  background: color-mix(in srgb, var(--beetroot) 14%, transparent);
}

/* These colors are the data, so a printout needs them. */
.fill, .dot, .tick, .gap { print-color-adjust: exact }
