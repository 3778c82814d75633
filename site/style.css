@import "stet/look";

/*
 * Each part's rules for smaller screens follow its own. There are three steps down: at 1100 pixels
 * the two panels tighten, at 900 they stack, and 520 is a phone.
 */

@palette { color: #f58a3c; gray: warm }

:root {
  --radius: 10px;
  --font-sans: ui-rounded, "Nunito", "Segoe UI", system-ui, sans-serif;
  --earth: #231715;
  --clay: #33231f;
  --edge: #55403a;
  --cream: #fff3d6;
  --ink: #2b1a17;
  --faded: #cdb8a4;
  --good: #a8e070;
  --bad: #ff9d8a;
}

body { margin: 0; background: var(--earth); }
.game { min-height: 100dvh; background: var(--earth); color: var(--cream); outline: none; }
h2, p { margin: 0; }
h2 { font-size: 1.15rem; }
canvas { display: block; width: 100%; }

@media (max-width: 520px) {
  h2 { font-size: 1rem; }
}

/* Buttons. */
button:not(.ghost, .plain) { background: #43302a; color: var(--cream); }
button:not(.ghost, .plain):enabled:hover { background: var(--edge); }
.game button.primary:enabled { background: #f58a3c; color: var(--ink); font-weight: 800; }
.game button.primary:enabled:hover { background: #ffa35e; }
.game button[aria-pressed=true], .game button[aria-pressed=true]:enabled:hover { background: var(--cream); color: var(--ink); }

/* The bar along the top. */
.masthead { display: flex; align-items: center; gap: 24px; height: 52px; padding: 0 12px 0 20px; }
.masthead h1 { display: flex; gap: 9px; margin: 0; }
.masthead h1 svg { height: 24px; fill: none; stroke-width: 2.7; stroke-linecap: round; stroke-linejoin: round; }
.masthead nav { display: flex; margin-left: auto; }
.whereabouts { display: flex; gap: 0 10px; min-width: 0; white-space: nowrap; }
.whereabouts > * { overflow: hidden; text-overflow: ellipsis; }
.whereabouts span { color: var(--faded); }

@media (max-width: 900px) {
  .whereabouts { flex-direction: column; font-size: .8rem; line-height: 1.3; }
}

@media (max-width: 520px) {
  .masthead { gap: 10px; height: 46px; padding: 0 4px 0 12px; }
  .masthead h1 { flex-direction: column; align-items: start; gap: 1px; }
  .masthead h1 svg { height: 14px; }
  .masthead button { padding-inline: 7px; }
  .whereabouts { font-size: .72rem; }
}

/* The panels mirror the stage, with the hero on the left. On a phone, the herd comes first. */
.panels {
  display: grid;
  grid-template: "player herd" auto "player tried" 1fr / minmax(0, 1fr) minmax(0, 1fr);
  gap: 0 48px;
  max-width: 1180px;
  margin: 0 auto;
  padding: 18px 24px;
}
.panels > section { display: flex; flex-direction: column; gap: 10px; }
.player { grid-area: player; }
.herd { grid-area: herd; }

@media (max-width: 900px) {
  .panels { grid-template: "herd" "tried" "player" / minmax(0, 1fr); max-width: 620px; padding: 0 12px 20px; }
  .panels > section { gap: 8px; margin-top: 10px; }

  /* A bout comes first, so that Skip is in sight however many tries are listed. */
  .panels.in-bout { grid-template-areas: "player" "herd" "tried"; }
}

/* The tries come last, so that however many there are, the rows and the keys share the screen. */
@media (max-width: 520px) {
  .panels { grid-template-areas: "herd" "player" "tried"; }
}

/* Letters on stones. */
.stones { display: inline-flex; }
.stone { position: relative; display: inline-block; flex: none; width: var(--stone, 44px); }
.stone svg { display: block; width: 100%; height: auto; transition: opacity .25s, scale .25s; }
.stone .letter { fill: none; stroke: var(--ink); stroke-width: 2.7; stroke-linecap: round; stroke-linejoin: round; }
.stone.fallen svg { opacity: .55; scale: .78; }
.cycle { --stone: 24px; display: flex; align-items: center; gap: 5px; color: var(--faded); font-size: .9rem; }

@media (max-width: 520px) {
  .cycle { --stone: 20px; gap: 3px; font-size: .75rem; }
}

/* The player's word. */
.entry { display: flex; align-items: center; gap: 14px; }
.slots { --stone: 100%; display: flex; flex: 1; gap: 5px; min-width: 0; outline: none; }
.slot { display: flex; flex: 0 1 58px; aspect-ratio: 1; padding: 2px; border: 2px solid var(--edge); border-radius: 12px; background: var(--clay); }
.slot .stone { animation: pop .16s; }
.slots:focus .slot { border-color: #8a6c60; }
.slots:focus .slot.next { border-color: var(--cream); }
.charge { height: 54px; padding-inline: 24px; font-size: 1.15rem; font-weight: 800; }

@media (max-width: 520px) {
  .entry { gap: 8px; }
  .charge { height: 46px; padding-inline: 14px; font-size: 1rem; }
}

/* The advice keeps room for all the lines that it may take, so that the keys don't move under a typing finger. */
.advice { --line: 17px; color: var(--faded); font-size: .95rem; }
.advice.notice { color: var(--bad); font-weight: 700; }

/* Here it's one line, until sparring adds another. The margins take that one's room from the gaps. */
@media (width > 1100px) {
  .player > .advice.sparring { align-content: center; min-height: calc(2 * var(--line)); margin-block: -5px; line-height: var(--line); }
}

@media (max-width: 1100px) {
  .player > .advice { min-height: calc(2 * var(--line)); font-size: 13px; line-height: var(--line); }
}

@media (max-width: 520px) {
  .player > .advice.sparring { min-height: calc(3 * var(--line)); }
}

/* The words that fit. */
.fitting { height: 76px; }
.primer { display: grid; align-content: center; height: 100%; padding: 0 12px; line-height: 1.3; border: 1px dashed var(--edge); border-radius: var(--radius); font-size: clamp(.8rem, 1.3vw, .92rem); }
.fitting [role=listbox] { display: grid; grid-template-columns: repeat(auto-fill, minmax(max(5.1em, var(--letters) * 1rem), 1fr)); gap: 4px; max-height: 76px; margin: 0; padding: 0; overflow-y: auto; }
.fitting [role=option] { justify-content: center; min-height: 0; padding: 4px 0; border-radius: 7px; background: var(--clay); font-size: .88rem; font-weight: 600; letter-spacing: .04em; cursor: pointer; }
.fitting [role=option][aria-selected=true] { background: var(--cream); color: var(--ink); }

@media (max-width: 520px) {
  .fitting [role=listbox] { font-size: .92rem; }
}

/* The keys. */
.keyboard { --stone: 100%; display: grid; gap: 2px; }
.keys { display: flex; align-items: center; }
.shape-name { flex: 0 0 13%; font-size: .85rem; font-weight: 700; text-transform: capitalize; }
.key { display: flex; flex: 0 0 7.25%; min-width: 0; min-height: 0; padding: 0; touch-action: manipulation; }

/* Only a key's stone changes size, so that a press at the key's edge is still on it when it's let go. */
.key .stone { pointer-events: none; transition: scale .1s; }
.key:hover .stone { scale: 1.12; }
.key:active .stone { scale: .92; }
.eraser { min-height: 34px; padding: 0 10px; touch-action: manipulation; }

/* The look shrinks a button that's pressed. An eraser would lose a press at its edge, and Skip would be measured short. */
.eraser:active, #skip:active { scale: none; }

@media (max-width: 1100px) {
  .shape-name { font-size: .7rem; }
}

@media (max-width: 520px) {
  .shape-name { display: none; }
  .key { flex-basis: 8.33%; padding-block: 4px; }
}

/* The herd. */
.herd > header { display: flex; align-items: center; justify-content: space-between; gap: 12px; }
.rivals { display: grid; gap: 8px; margin: 0; padding: 0; list-style: none; }

/* A row keeps its height whatever its result, so that nothing below it moves. */
.rival { display: flex; align-items: center; gap: 8px; height: 60px; margin: 0; padding: 0 12px; border-left: 6px solid var(--coat); border-radius: var(--radius); background: var(--clay); }
.coat-rust { --coat: #cf5f55; }
.coat-slate { --coat: #7a92b8; }
.coat-plum { --coat: #9a6fb0; }
.ending { display: flex; flex: 1; flex-wrap: wrap; justify-content: flex-end; gap: 2px; min-width: 0; }
.ending button { height: 24px; min-height: 0; padding: 0 8px; font-size: .78rem; }
.ending button.icon { width: 24px; min-width: 0; padding: 0; }
.outcome { display: flex; flex: 0 0 100%; flex-direction: row-reverse; align-items: center; gap: 6px; font-size: .85rem; line-height: 1.1; text-align: right; }
.mark { position: relative; display: inline-flex; }
.won { color: var(--good); }
.lost, .tied { color: var(--bad); }

@media (max-width: 1100px) {
  .rivals { --stone: 36px; }
  .rival { gap: 2px; padding: 0 4px; }
  .outcome { gap: 2px; font-size: .75rem; }
}

@media (max-width: 520px) {
  .rivals { --stone: min(7.6vw, (100vw - 154px) / 7); gap: 4px; }
  .rival { height: 54px; }
  .ending button { padding: 0 5px; font-size: .7rem; }
  .outcome { font-size: .7rem; }
  .outcome .mark { display: none; }
}

/* The words that were sent. */
.tried { grid-area: tried; display: flex; flex-wrap: wrap; align-self: start; gap: 6px; margin-top: 10px; }
.tried button { gap: 2px; letter-spacing: .04em; }

/* The stars, Spar and the hints. */
.stakes { display: flex; flex-wrap: wrap; align-items: center; gap: 8px; min-height: 34px; color: var(--faded); font-size: .9rem; }
.stakes > button, .hints { margin-left: auto; }
.spar { display: flex; align-items: center; gap: 6px; }
.spar span { font-size: .8rem; }
.hints { --stone: min(22px, 5.5vw); display: flex; gap: 4px; }
.stars, .star { display: inline-flex; gap: 2px; color: #85695e; }
.star svg { width: var(--star, 20px); height: var(--star, 20px); }
.star.lit { color: #ffd15c; }
.star.lit svg { fill: currentColor; }

@media (max-width: 520px) {
  .spar { flex: 1 1 0; }
  .spar span { min-width: 6.4em; font-size: .7rem; line-height: 1.1; }
}

/* The dialogs. */
.game dialog { width: min(640px, 100vw - 16px); max-width: none; border: 1px solid var(--edge); background: var(--earth); color: var(--cream); }
.sheet { display: grid; gap: 12px; }
.sheet > header { display: flex; align-items: center; gap: 14px; }
.sheet > header button { margin-left: auto; }
.help { --stone: 32px; font-size: .95rem; }
.help ul { display: grid; gap: 2px; margin: 0; padding: 0; list-style: none; }
.help li { display: flex; align-items: center; gap: 10px; margin: 0; }
.help li strong { text-transform: capitalize; }
.help figure { display: grid; gap: 8px; margin: 0; padding: 12px; border: 1px dashed var(--edge); border-radius: var(--radius); }
.help code { overflow-wrap: anywhere; }
.help .clashes { width: 200px; }
.help figcaption { flex: 1 1 200px; color: var(--faded); font-size: .9rem; }
.land { --star: 14px; display: grid; grid-template-columns: repeat(6, minmax(0, 1fr)); gap: 6px; padding: 10px; border-radius: 14px; }
.land h3 { grid-column: 1 / -1; margin: 0; font-size: 1rem; }
.land-ferns { background: linear-gradient(110deg, #2f6b52, #8fbf8a); }
.land-canyon { background: linear-gradient(110deg, #96432a, #eba468); }
.land-ash { background: linear-gradient(110deg, #43285a, #d4705a); }
.land-ridge { background: linear-gradient(110deg, #131b47, #4a5f9e); }
.stop { display: grid; place-items: center; gap: 2px; height: 56px; padding: 6px 0; border-radius: var(--radius); background: #231715e0; text-align: center; }
.stop .stars { gap: 0; }
.stop:disabled { background: #23171570; }
.stop[aria-current], .stop:enabled:hover { box-shadow: inset 0 0 0 2px var(--cream); }

@media (max-width: 520px) {
  .land { --star: 12px; gap: 4px; padding: 8px; }
}

/* A victory. */
.victory { --stone: min(56px, 10.5vw); --star: min(38px, 8vw); display: grid; gap: 14px; }
.victory h2 { color: var(--good); font-size: clamp(1.15rem, 3vw, 1.6rem); }
.victory .stars { margin-left: auto; }
.victory .star { animation: pop .5s; }
.victory button { min-height: 46px; padding-inline: 16px; }

/* A bout in progress. */
.stage { position: relative; }
.commentary { position: absolute; top: 10px; left: 50%; translate: -50%; width: max-content; max-width: 96%; padding: 6px 18px; border-radius: 99px; background: #231715d9; font-size: clamp(.75rem, 2vw, 1.15rem); font-weight: 700; text-align: center; }
.rival.fighting { outline: 2px solid var(--coat); }
.standing { --stone: min(54px, 15vw); }
.clashes { --stone: 100%; display: flex; gap: 3px; min-height: 108px; margin: 0; padding: 0; list-style: none; }
.clashes li { display: flex; flex: 0 1 44px; flex-direction: column; align-items: center; justify-content: center; gap: 2px; min-width: 0; margin: 0; padding: 2px; border-radius: var(--radius); background: var(--clay); animation: pop .16s; }
.steps { display: flex; align-items: center; gap: 6px; outline: none; }
.steps p { flex: 0 1 8.5em; line-height: 1.1; font-weight: 700; font-variant-numeric: tabular-nums; }
.steps button { touch-action: manipulation; }

/* A new stone, clash or star pops into place. */
@keyframes pop { from { scale: .5; } }

@media (prefers-reduced-motion: reduce) {
  .slot .stone, .clashes li, .victory .star { animation: none; }
}
