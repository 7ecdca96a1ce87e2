@import "stet/look";

@palette { color: #17452f; gray: warm }

:root {
  --font-heading: Rockwell, "Roboto Slab", Georgia, "DejaVu Serif", serif;
  --radius: 10px;
  --pine: #17452f;
  --cream: #fff8e4;
  --butter: #ffd95e;
  --ink: #2a1a20;
  --raised: 0 3px 12px rgb(0 0 0 / 0.55);

  /* Words over the field are sized in --rem, which follows the browser's font size as far as the
     window has --room, and is never cut below 16 pixels. Their boxes are sized in --box-px, which is
     one pixel for text of 16 and grows with it. The help and the book can scroll, so they use the
     real rem. Each layout sets its own --room. This one has room for 24-pixel text at 960 by 600. */
  --room: min(100vw * 24 / 960, 100vh * 24 / 600);
  --text-that-fits: clamp(16px, var(--room), 1rem);
  --rem: min(1rem, var(--text-that-fits));
  --box-px: calc(var(--text-that-fits) / 16);
  --words: calc(0.875 * var(--rem));
  --small-words: calc(0.93 * var(--words));
  --button: calc(2 * var(--rem));

  /* The sign and the toolbar stand this far from the window's edges. */
  --edge: 14px;
  --panel-border: 3px;
  --toolbar-padding: 2px;
}

@media (pointer: coarse) {
  :root { --words: var(--rem); --small-words: calc(0.875 * var(--rem)); --button: calc(44 * var(--box-px)); }
}

html, body { height: 100%; margin: 0; overflow: hidden; background: var(--pine); }
main { user-select: none; -webkit-user-select: none; }
h1, h2 { font-family: var(--font-heading); }
dialog h2:focus { outline: none; }
.verdict p, .verdict small { margin: 0; }
canvas { position: fixed; inset: 0; width: 100%; height: 100%; touch-action: none; }

.sign, .toolbar, .verdict, .no-gpu {
  position: fixed;
  border: var(--panel-border) solid var(--cream);
  border-radius: 14px;
  background: var(--pine);
  color: var(--cream);
  box-shadow: var(--raised);
}

.sign, .hint, .pedal, .verdict, .verdict button { font-size: var(--words); }

.no-gpu { top: 50%; left: 50%; translate: -50% -50%; padding: 1rem 1.5rem; }

/* The site's sign */
.sign { top: var(--edge); left: var(--edge); width: calc(270 * var(--box-px)); padding: 10px 16px; pointer-events: none; }
.sign h1 { font-size: calc(1.2 * var(--rem)); color: var(--butter); white-space: nowrap; }
.sign h2 { margin-top: 4px; font-size: calc(0.95 * var(--rem)); }
.sign p { font-size: calc(0.8 * var(--rem)); font-style: italic; line-height: 1.3; opacity: 0.85; }
.sign dl { display: flex; justify-content: space-between; gap: 10px; margin-top: 6px; }
.sign dt { font-size: calc(0.7 * var(--rem)); color: inherit; opacity: 0.8; white-space: nowrap; }
.sign dd { margin: 0; font-size: calc(1.15 * var(--rem)); font-weight: 700; line-height: 1.1; animation: tally 0.8s; }
@keyframes tally { from { color: #ff7fab; scale: 1.35; } }

.toolbar { top: var(--edge); right: var(--edge); display: flex; gap: 0; padding: var(--toolbar-padding); }
.toolbar button { width: var(--button); height: var(--button); min-height: 0; padding: 0; color: inherit; }
.toolbar button:hover { background: rgb(255 255 255 / 0.18); }
.toolbar button[aria-pressed="true"] { background: var(--butter); color: var(--ink); }
.toolbar svg { width: 20px; height: 20px; }

/* The dashboard */
.dashboard {
  position: fixed;
  inset: auto 8px 10px;
  display: grid;
  justify-items: center;
  gap: 6px;
  pointer-events: none;
}
.hint { padding: 3px 14px; border-radius: 14px; background: var(--pine); color: var(--cream); text-align: center; }
.controls { display: flex; align-items: end; gap: 10px; }
.pedal, .wheel {
  border: 3px solid var(--cream);
  background: var(--pine);
  color: var(--cream);
  box-shadow: var(--raised);
  pointer-events: auto;
  touch-action: none;
}
.pedal { width: calc(108 * var(--box-px)); height: calc(54 * var(--box-px)); min-height: 0; border-radius: 14px; font-weight: 700; }
.pedal.held { background: var(--butter); color: var(--ink); translate: 0 2px; }
.wheel { width: 104px; height: 104px; padding: 2px; border-radius: 50%; cursor: ew-resize; }
.wheel svg { display: block; width: 100%; height: 100%; fill: none; }
.wheel .spokes { stroke: #c4ccd2; stroke-width: 8; }
.wheel .rim { stroke: #b8763a; stroke-width: 11; }
.wheel .hub { fill: var(--cream); }
.wheel .top { stroke: var(--butter); stroke-width: 9; }

/* Markers over the field */
.flag-pointer {
  position: fixed;
  translate: -50% -50%;
  display: grid;
  place-items: center;
  width: 54px;
  height: 54px;
  pointer-events: none;
}
.flag-pointer i {
  position: absolute;
  inset: 0;
  border: 3px solid white;
  border-radius: 50% 0 50% 50%;
  background: #d41818;
  box-shadow: 0 0 10px rgb(0 0 0 / 0.6);
}
.flag-pointer span { position: relative; width: 38px; color: white; font: 700 12px/1.1 var(--font-sans); text-align: center; }

.remark {
  visibility: hidden;
  position: fixed;
  translate: -50% calc(-100% - 12px);
  transform-origin: 50% calc(100% + 12px);
  width: max-content;
  max-width: min(320px, 36vw);
  padding: 5px 11px;
  border: 2px solid var(--ink);
  border-radius: 14px;
  background: white;
  color: var(--ink);
  box-shadow: var(--raised);
  font: 500 clamp(12px, 2.6vw, 15px) / 1.25 var(--font-sans);
  text-align: center;
  quotes: none;
  pointer-events: none;
}
.bubble { visibility: visible; animation: pipe-up 0.18s ease-out; }
.bubble::after {
  content: "";
  position: absolute;
  left: calc(50% - 6px);
  bottom: -7px;
  width: 12px;
  height: 12px;
  rotate: 45deg;
  border: inherit;
  border-width: 0 2px 2px 0;
  background: inherit;
}
.remark.advice { background: var(--butter); font-weight: 700; }
.remark.pained { background: #ffe0ec; font-style: italic; }
main:has(dialog, .no-gpu) .bubble { visibility: hidden; }
@keyframes pipe-up { from { scale: 0.3; opacity: 0; } }

/* Whatever is in front of a wince */
[data-see-through] { opacity: 0.25; transition: opacity 0.1s; }

/* The verdict */
.verdict {
  bottom: 14px;
  left: 50%;
  translate: -50%;
  display: flex;
  flex-wrap: wrap;
  align-items: center;
  gap: 10px 28px;
  width: max-content;
  max-width: calc(100vw - 16px);
  padding: 12px 20px;
  animation: rise 0.6s 1s backwards;
}
.verdict header { display: flex; flex-wrap: wrap; align-items: baseline; gap: 0 12px; }
.verdict h2 { font-size: calc(1.5 * var(--rem)); color: var(--butter); }
.verdict em { padding: 0 8px; border-radius: 8px; background: var(--butter); color: var(--ink); font-style: normal; }
.verdict small { font-size: var(--small-words); color: inherit; opacity: 0.75; }
.verdict .row { --gap: 8px; }
.verdict button { min-height: var(--button); background: var(--cream); color: var(--ink); }
.verdict .next { background: var(--butter); font-weight: 700; }
@keyframes rise { from { translate: -50% 130%; } }

/* The visitors' book has a cloth cover, a gutter, a red margin and ruled lines. */
.book {
  width: min(42.5rem, 100vw - 16px);
  max-width: none;
  max-height: calc(100dvh - 16px);
  padding: 10px 14px 14px 34px;
  border: solid #6b2a22;
  border-width: 6px 6px 6px 14px;
  border-radius: 4px 14px 14px 4px;
  background: linear-gradient(90deg, #d9c9a0, var(--cream) 20px, var(--cream) 24px, #dd8f86 24px 26px, var(--cream) 26px);
  color: var(--ink);
  scroll-padding-block: 24px;
}
.book header { display: flex; justify-content: space-between; align-items: center; gap: 10px; margin: 0; }
.book h2 { margin: 0; font-size: 1.35rem; color: #6b2a22; }
.book button { background: var(--pine); color: var(--cream); }
.book button:hover { background: #256b49; }
.book .data-table { margin: 0; padding: 0; overflow: visible; }
.book tr { --row-background: transparent; }
.book th { position: static; background: none; font-family: var(--font-heading); }
.book td { padding-block: 6px; border-color: #a9c1d6; background: none; white-space: normal; overflow: visible; }
.book td:last-child { max-width: none; }  /* Its column's width is in pixels, and buttons grow. */
.book b { font-family: var(--font-heading); }
.book p { margin: 0; }
.book .handwritten { font: italic 1.1rem / 1.25 "Segoe Print", "Bradley Hand", Georgia, "DejaVu Serif", serif; color: #1f3a8a; }
.book .blank { font-style: italic; color: #6d6254; }
.book .unsaved { margin: 6px 0; padding: 4px 10px; background: var(--butter); }
.book .choices { display: flex; justify-content: end; gap: 6px; }

/* The book gives way in three steps as the window narrows. First, a phone has a smaller heading,
   whatever the size of its text. */
@media (max-width: 540px) {
  .book h2 { font-size: 1.1rem; }
}

/* Second, the columns go, and a row's buttons stand beside its words. That's at the same 540 pixels
   for text of 16, but it's in em, since larger text needs it in a wider window. */
@media (max-width: 33.75em) {
  .book { padding-right: 10px; }
  .book thead { display: none; }
  .book tr { display: grid; grid-template-columns: 1fr auto; padding: 6px 0; border-top: 1px solid #a9c1d6; }
  .book tr:first-child { margin-top: 8px; }
  .book td { width: auto; height: auto; padding: 0; border: none; }
  .book td:last-child { grid-area: 1 / 2 / 3; align-self: center; }
  .book .choices { flex-direction: column; }
}

/* Third, the buttons go under the words. That takes larger text on a phone, such as 24 pixels in a
   window of 480. */
@media (max-width: 20em) {
  .book tr, .book td { display: block; }
  .book .choices { flex-direction: row; justify-content: start; }
  .book .choices button { scroll-margin-top: 9rem; }  /* The rest of its row is above it. */
}

/* A wide window has room for the dashboard in a corner, where it's less often over a wince. */
@media (min-aspect-ratio: 1) {
  .dashboard { inset: auto 14px 14px auto; width: calc(340 * var(--box-px)); }
}

/* A small window has a smaller sign, without its notice. */
@media (max-width: 640px), (max-height: 480px) {
  :root { --edge: 8px; }
  .sign { width: calc(215 * var(--box-px)); padding: 6px 12px; }
  .sign h1 { font-size: calc(0.95 * var(--rem)); }
  .sign h2 { margin: 0; font-size: calc(0.8 * var(--rem)); }
  .sign p { display: none; }
}

/* An upright phone has the toolbar down the side, and room for 16-pixel text at 360 by 640. */
@media (max-width: 540px) {
  :root { --room: min(100vw * 16 / 360, 100vh * 16 / 640); }
  .toolbar { flex-direction: column; }
}

/* A sideways phone keeps its middle clear. At 320 high, that leaves 80 pixels above it and below.
   It has room for 16-pixel text at 640 by 320. */
@media (orientation: landscape) and (max-height: 480px) {
  :root { --room: min(100vw * 16 / 640, 100vh * 16 / 320); }

  /* The sign stops short of the six tools, and the site's name goes under the title if it has to.
     There's an --edge at each side of the window, and a third between the sign and the toolbar. */
  .sign {
    --toolbar-width: calc(6 * var(--button) + 2 * (var(--toolbar-padding) + var(--panel-border)));
    width: max-content;
    max-width: calc(100vw - var(--toolbar-width) - 3 * var(--edge));
    padding: 3px 12px;
    line-height: 1.2;
  }
  .sign h1, .sign h2 { display: inline-block; line-height: inherit; }
  .sign h1 { margin: 0 12px 0 0; }
  .sign dl { margin: 0; }
  .sign dl div { display: flex; align-items: baseline; gap: 5px; }
  .sign dd { font-size: calc(0.95 * var(--rem)); }

  .dashboard { inset: auto 8px 6px; display: flex; justify-content: end; align-items: end; width: auto; }
  .hint { max-width: calc(380 * var(--box-px)); margin: 0 auto 0 0; font-size: calc(0.85 * var(--rem)); line-height: 1.3; }
  .controls { flex: none; gap: 8px; }
  .pedal { width: calc(100 * var(--box-px)); padding: 0; }
  .wheel { width: 70px; height: 70px; }

  .verdict { bottom: 6px; flex-wrap: nowrap; gap: 12px; padding: 4px 12px; }
  .verdict h2 { margin: 0; font-size: calc(1.05 * var(--rem)); }
  .verdict header { column-gap: 8px; }
  .verdict p, .verdict header { font-size: calc(0.85 * var(--rem)); line-height: 1.3; }
  .verdict small { display: block; font-size: calc(0.7 * var(--rem)); line-height: 1.3; }
  .verdict .row { flex: none; }
}
