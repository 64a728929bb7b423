@import "stet/look";

@palette { color: #d9a94e; gray: warm }

:root {
  --font-sans: Palatino, "Palatino Linotype", "Liberation Serif", serif;
  --font-heading: var(--font-sans);
  --font-size: 17px;
  --night: #170a0c;
  --ivory: #f8ecd4;
  --faded: #c9ad8c;
  --gold: #e8b95c;
}

body { background: var(--night) }

.lola { --own: #ff6b74 }
.mateo { --own: #ffc64d }

.tablao {
  display: grid;
  grid-template: 3.6rem minmax(9rem, 1fr) 7.5rem / minmax(0, 1fr);
  height: 100dvh;
  outline: none;
  background: var(--night);
  color: var(--ivory);
  font-variant-numeric: lining-nums;
}

.tablao > header, .tablao > footer {
  display: grid;
  align-items: center;
  gap: 0 1rem;
  padding: 0 1.5rem;
}

.tablao > header { grid-template-columns: 1fr auto 1fr }
.tablao > footer { grid-template-columns: auto minmax(0, 1fr) auto }

.marquee { display: flex; align-items: center; gap: 1rem }
.marquee h1 { margin: 0; font-size: 1.8rem; font-style: italic; color: var(--gold) }
.marquee p { margin: 0; color: var(--faded); white-space: nowrap }

.tools { display: flex }

.score { display: flex; align-items: center; gap: 0.7rem; line-height: 1.1; color: var(--own) }
.score.mateo { flex-direction: row-reverse; text-align: right }
.score strong { min-width: 2ch; font-size: 2.3rem; text-align: center }
.score b { white-space: nowrap }
.score small { display: block; font-style: italic; color: var(--faded); white-space: nowrap }

.stage { position: relative }
.stage canvas { position: absolute; inset: 0; width: 100%; height: 100% }

.prompt { display: grid; justify-items: center; gap: 0.45rem; text-align: center }
.prompt h2 { margin: 0; font-size: 1.5rem; line-height: 1.2 }
.prompt p { margin: 0; line-height: 1.25; color: var(--faded) }
.choices { display: flex; flex-wrap: wrap; justify-content: center; gap: 0.4rem }

.pads { display: flex; gap: 0.5rem }

.pad {
  display: grid;
  place-content: center;
  gap: 0.1rem;
  width: 4.4rem;
  height: 4.6rem;
  border: 1.5px solid var(--own);
  border-bottom-width: 4px;
  border-radius: 0.8rem;
  color: var(--own);
  line-height: 1.1;
  text-align: center;
  transition: none;
  touch-action: none;
  -webkit-user-select: none;
  user-select: none;
}

.pad b { font-size: 1.7rem }
.pad.struck { background: var(--own); color: var(--night); translate: 0 2px }
.pad:disabled { opacity: 0.25 }

.help { width: min(40rem, 100vw - 1.5rem); max-width: none; background: #241114; color: var(--ivory) }
.help h2 { font-size: 1.5rem; font-style: italic; outline: none }
.help h2, .help b { color: var(--gold) }
.help ol { display: grid; gap: 0.6rem; padding-left: 1.3rem }
.help kbd { font-weight: bold; color: var(--own) }

/* A phone on its side, or a small window. */
@media (max-width: 1080px), (max-height: 480px) {
  .tablao > header, .tablao > footer { gap: 0 0.5rem; padding: 0 0.5rem }
  .marquee { gap: 0.5rem }
  .marquee h1 { font-size: 1.25rem }
  .score, .marquee p, .prompt p, .prompt button, .pad { font-size: 0.85rem }
  .score { gap: 0.3rem }
  .score strong { font-size: 1.8rem }
  .prompt { gap: 0.3rem }
  .prompt h2 { font-size: 1.1rem }
  .prompt button { min-height: 2rem; padding: 0 0.45rem }
  .pads { gap: 0.25rem }
  .pad { width: 3.4rem }
}

@media (max-height: 480px) {
  .tablao { grid-template-rows: 2.6rem minmax(9rem, 1fr) 5.8rem }
}

/* The caption that tells of a flourish is the longest, and there's no room for another line. */
@media (min-width: 667px) and (max-width: 720px) and (max-height: 480px) {
  .prompt .flourish { font-size: 0.78rem }
}

/* A small phone on its side has just room for three buttons between the pads. */
@media (min-width: 568px) and (max-width: 666px) and (max-height: 480px) {
  .prompt h2 { font-size: 1rem }
  .prompt p, .prompt button, .pad { font-size: 0.75rem }
  .prompt .flourish { font-size: 0.7rem }
  .prompt button { padding: 0 0.3rem }
  .choices { gap: 0.25rem }
  .pad { width: 2.75rem }
}

/* An upright phone has the words above the pads, which share its width. */
@media (max-width: 640px) and (min-height: 481px), (max-width: 567px) {
  .tablao { grid-template-rows: 4.6rem minmax(9rem, 1fr) 12.6rem }
  .tablao > header { grid-template: 2.3rem auto / 1fr auto 1fr }
  .tablao > footer { grid-template: 1fr auto / 1fr 1fr; gap: 0 1rem; padding-bottom: 0.5rem }
  .marquee { display: contents }
  .marquee h1 { grid-area: 1 / 1 / 2 / 3 }
  .marquee p { grid-area: 2 / 2 }
  .tools { grid-area: 1 / 3; justify-self: end }
  .score.lola { grid-area: 2 / 1 }
  .score.mateo { grid-area: 2 / 3 }
  .prompt { grid-area: 1 / 1 / 2 / 3 }
  .pad { flex: 1; width: auto; min-width: 0 }
}

/* The narrowest phones still need room for a score of three figures, beside "Mateo (CPU)". */
@media (max-width: 359px), (min-width: 568px) and (max-width: 666px) and (max-height: 480px) {
  .score, .score small { font-size: 0.75rem }
  .score strong { font-size: 1.5rem }
}
