@import "stet/look";

@palette { color: #b8501f; gray: warm }

:root {
  --paper: #f8efdc;
  --print: #fffdf7;
  --ink: #33282b;
  --faint-ink: #6d5c52;
  --gold: #ffc93c;
  --plum: #7b3fb0;
  --teal: #0a7a6e;
  --lift: 0 1px 2px rgb(70 45 20 / 0.2), 0 6px 16px rgb(70 45 20 / 0.12);
  --font-heading: "Iowan Old Style", Georgia, "Liberation Serif", serif;
}

.red { --side: #c73624 }
.blue { --side: #2161bd }

html, body { background: var(--paper); color: var(--ink) }
canvas { display: block; width: 100% }

/* The board is as wide as it can be while the guide still fits under it. */
main {
  display: grid;
  grid-template:
    "top top top" auto
    "red board blue" auto
    "red guide blue" 1fr
    / minmax(220px, 330px) clamp(520px, min((100dvh - 215px) * 9 / 7, 57vw, 100vw - 520px), 1200px) minmax(220px, 330px);
  gap: 12px 16px;
  justify-content: center;
  padding: 10px 16px;
  background: none;
  color: var(--ink);
}

main > header { grid-area: top; display: flex; flex-wrap: wrap; gap: 4px 16px; align-items: center; justify-content: space-between }
main > header hgroup { display: flex; flex-flow: row wrap; gap: 0 18px; align-items: baseline }
main > header p { color: var(--faint-ink); font: italic 1rem var(--font-heading) }
main > header nav { display: flex; gap: 2px }
h1 { font: 700 2rem/1.3 var(--font-heading) }
h1 span { display: inline-block; color: #b8501f; rotate: 5deg }

.board { grid-area: board; position: relative; container-type: inline-size; align-self: start; outline: none }
.board canvas { border-radius: 14px; box-shadow: var(--lift) }

/* It lies over the sky, so that it covers no stone, and nothing moves when it goes. */
.board .alert { position: absolute; top: 1.5cqw; left: 1.5cqw; max-width: max(45%, 220px); margin: 0; padding: 0.4em 0.8em; box-shadow: var(--lift); font-size: max(13px, 2.2cqw); line-height: 1.3 }

.stone { position: absolute; display: grid; place-items: center; min-height: 0; padding: 0; background: none; opacity: 1; touch-action: manipulation }
.destination { z-index: 2 }
.destination.tried .mark { opacity: 0 }

/* A person is taller than their stone, and can be picked by the head too. */
.member::before { content: ""; position: absolute; inset: -50% 15% 100% }
#member-adult::before { top: -85% }
.member:disabled { pointer-events: none }

/* Its size, place, --growth and --tail come from art/tags.stet, which leaves room for them. */
.name-tag {
  position: absolute;
  z-index: 1;
  top: 100%;
  left: 50%;
  display: flex;
  gap: 0.15em;
  align-items: center;
  justify-content: center;
  border-radius: 1em;
  background: var(--side);
  color: white;
  font-weight: 600;
  line-height: 1;
  white-space: nowrap;
  transition: scale 0.15s;
}

/* A tag that isn't on its person has a tail that points at them. */
.name-tag:is(.left, .right, .overhead)::before { content: ""; position: absolute; z-index: -1; width: calc(2 * var(--tail)); height: calc(2 * var(--tail)); background: inherit }
.name-tag.left::before { right: calc(-1 * var(--tail)); clip-path: polygon(0 0, 100% 50%, 0 100%) }
.name-tag.right::before { left: calc(-1 * var(--tail)); clip-path: polygon(100% 0, 0 50%, 100% 100%) }
.name-tag.overhead::before { bottom: calc(-1 * var(--tail)); clip-path: polygon(0 0, 100% 0, 50% 100%) }

.member:hover .name-tag, .member[aria-pressed="true"] .name-tag { scale: var(--growth); box-shadow: inset 0 0 0 0.14em white }
.member:disabled .name-tag { background: var(--faint-ink) }

.mark { display: inline-grid; flex: none; place-items: center; width: 1.7em; height: 1.7em; border-radius: 50%; transition: opacity 0.15s }
.board .mark { font-size: max(11px, 2.4cqw); box-shadow: 0 0 0 2px white, 0 3px 6px rgb(0 0 0 / 0.35) }

/* A badge is solid, so it moves aside from the face of whoever stands before its stone. */
.board :is(.face-on-left, .face-on-right) .mark { font-size: max(9px, 2cqw) }
.face-on-left .mark { translate: calc(50% + 1.3cqw + 1px) }
.face-on-right .mark { translate: calc(-50% - 1.3cqw - 1px) }

.mark.stroll { visibility: hidden; width: 0 }
.mark.footing { height: 1.15em; border: 1px solid rgb(70 45 20 / 0.75); background: var(--gold) }
.mark.pose { background: var(--gold); color: var(--ink) }
.mark.block { background: var(--plum); color: white }
.mark.double { background: linear-gradient(135deg, #e09a00 50%, var(--plum) 50%); color: white }
.mark.photobomb { border-radius: 28%; background: var(--teal) }
.mark.photobomb.double { background: linear-gradient(135deg, #e09a00 50%, var(--teal) 50%) }

.guide { grid-area: guide; container-type: inline-size; display: grid; grid-template-columns: 1fr auto; gap: 8px; align-items: start; align-self: start; padding: 10px 14px; border-radius: 14px; background: var(--print); box-shadow: var(--lift) }
.guide [role="status"] { margin: 0 }
.guide [role="status"] strong { display: block; color: var(--side); font: 700 1.2rem var(--font-heading) }

/* There's always room for the longest sentence, or trying a find would move it from under the pointer. */
.guide [role="status"] span { display: block; min-height: 2lh }
@container (width < 640px) { .guide [role="status"] span { min-height: 3lh } }
@container (width < 450px) { .guide [role="status"] span { min-height: 4lh } }
@container (width < 345px) { .guide [role="status"] span { min-height: 5lh } }

.finds { grid-column: 1 / -1; display: flex; flex-wrap: wrap; gap: 6px; align-items: center; min-height: 34px; color: var(--faint-ink); outline: none }
.find { display: flex; gap: 6px; align-items: center; padding: 3px 12px 3px 4px; border: 1px solid #dccbab; border-radius: 20px; background: var(--paper); color: var(--ink) }
.find.tried { border-color: var(--side); box-shadow: 0 0 0 1px var(--side) }

.tour { display: flex; flex-direction: column; gap: 12px; min-width: 0 }
.tour.red { grid-area: red }
.tour.blue { grid-area: blue }
.tour > header { display: flex; gap: 8px; align-items: baseline; min-height: 0; padding: 5px 12px; border: 2px solid var(--side); border-radius: 12px; color: var(--side); white-space: nowrap; transition: background 0.3s }
.tour.current > header { background: var(--side); color: white }
.tour h2 { margin: 0; color: inherit; font: 700 1.2rem var(--font-heading); white-space: nowrap }
.tour > header small { color: inherit }
.score { margin-inline-start: auto }
.reserve { display: flex; gap: 6px; align-items: center; margin: -6px 0; padding-inline: 12px; color: var(--teal); font-size: 0.85rem; font-weight: 600 }
.reserve.used { color: var(--faint-ink); font-weight: 400 }

/* It's stuck on the viewfinder's top edge and takes no room, so nothing moves as it comes and goes. */
.camera { position: relative }
.gelato { position: absolute; z-index: 1; top: -3px; left: 50%; translate: -50%; display: flex; gap: 4px; align-items: center; margin: 0; padding: 0 0.6em; border-radius: 1em; background: #ffdce6; color: #8f1d48; font-size: 0.85rem; font-weight: 600; line-height: 1.45; white-space: nowrap }

.viewfinder { margin: 0; padding: 8px; border-radius: 14px; background: #2b2528; box-shadow: var(--lift); --readout: #f1e9df }
.viewfinder.clear { --readout: var(--gold) }
.viewfinder.spoiled { --readout: #ff9d8f }
.viewfinder figcaption { margin: 0; color: var(--readout); font-size: 0.9rem; line-height: 1.3; text-align: center }
.viewfinder p { display: grid; place-items: center; min-height: 3.6em; margin: 0; text-wrap: balance }
.screen { position: relative; overflow: hidden; border-radius: 8px }
.mode { position: absolute; bottom: 7%; left: 7%; padding: 0 6px; border-radius: 4px; background: rgb(0 0 0 / 0.6); color: white; font-size: 0.68rem; letter-spacing: 0.08em; text-transform: uppercase }
.flash { position: absolute; inset: 0; background: white; opacity: 0; animation: flash 0.9s 0.3s ease-out }
.ratios { display: grid; grid-template-columns: 1fr auto 1fr; align-items: center; padding: 5px; border-radius: 8px; background: #1a1618; font-size: 1.25rem }
.ratios small { display: block; color: #b8aca6; font-size: 0.7rem }

.prints { display: grid; grid-template-columns: repeat(3, minmax(0, 1fr)); gap: 8px }
.print { margin: 0; padding: 5% 5% 0; background: white; box-shadow: var(--lift); rotate: -2deg }
.print:nth-child(2) { rotate: 2deg }
.print canvas { animation: develop 2s ease-out }
.print figcaption { margin: 0; padding: 0.3em 0; color: var(--ink); font: italic 0.85rem var(--font-heading); text-align: center }
.no-print { display: grid; place-items: center; aspect-ratio: 4 / 5; border: 2px dashed #d6c3a0; border-radius: 4px; color: #b39d78; font: 700 1.5rem var(--font-heading) }

.reference { color: var(--faint-ink); font-size: 0.85rem }
.reference h3 { margin-bottom: 6px; color: var(--ink); font: 700 1.05rem var(--font-heading) }
.reference ul { display: grid; gap: 6px; margin: 0; padding: 0; list-style: none }
.reference li { display: flex; gap: 8px; align-items: center; margin: 0 }
.heights ul { grid-template-columns: 1fr 1fr; gap: 2px 16px; margin-bottom: 6px }
.heights li { justify-content: space-between; border-bottom: 1px dotted #cdb994 }
.heights b { color: var(--ink) }

dialog.roomy { width: min(760px, 100vw - 24px); max-width: none; background: var(--paper); color: var(--ink) }
.roomy h2 { font: 700 1.6rem var(--font-heading); outline: none }
.roomy form { max-width: none }
.roomy .prints { gap: 3%; margin-block: 18px }
.roomy .print figcaption { padding: 0.6em 0; font-size: clamp(0.75rem, 2.4vw, 1.05rem) }
.choices { display: grid; grid-template-columns: repeat(auto-fit, minmax(130px, 1fr)); gap: 10px }
.choices label { position: relative; display: flex; flex-direction: column; gap: 4px; align-items: stretch; width: auto; margin: 0; padding: 8px; border: 2px solid #dccbab; border-radius: 12px; background: var(--print); cursor: pointer }

/* Forced colors drop shadows and make all borders alike, so what's chosen has a thick one and a tick. */
.choices label:has(:checked) { padding: 6px; border: 4px solid var(--primary) }
.choices .tick { position: absolute; top: 0; right: 0; display: none; padding: 3px 2px 4px 5px; border-radius: 0 8px; background: var(--primary); color: white; pointer-events: none }
.choices :checked ~ .tick { display: grid }
.choices .tick svg { stroke-width: 3.5 }

.choices label:has(:focus-visible) { outline: 2px solid var(--ink); outline-offset: 3px }
.choices input { position: absolute; inset: 0; width: 100%; height: 100%; margin: 0; opacity: 0; cursor: pointer }
.choices canvas { border-radius: 6px }

/* On a narrow screen, both viewfinders sit side by side under the board. */
@media (width < 1040px) {
  main {
    grid-template: "top top" "board board" "guide guide" "red blue" / minmax(0, 1fr) minmax(0, 1fr);
    gap: 8px;
    max-width: max(520px, 75dvh);
    margin-inline: auto;
    padding: 6px 6px 24px;
  }

  main > header { justify-content: center; gap: 0 16px }
  main > header p { display: none }
  h1 { font-size: 1.6rem }
  .guide { padding: 8px 10px }
  .guide [role="status"] { font-size: 0.875rem }
  .guide [role="status"] strong { font-size: 1.05rem }
  .finds { flex-wrap: nowrap; overflow-x: auto; padding: 1px }
  .find { flex: none; justify-content: start; width: auto }

  /* A long list takes three rows, so it needs few swipes and its preview stays on the screen. */
  .finds:has(.find:nth-child(6)) { display: grid; grid: repeat(3, auto) / auto-flow max-content }

  .tour { gap: 8px }
  .tour > header { gap: 4px; padding: 3px 8px; font-size: 0.8rem }
  .tour h2 { font-size: 1rem }
  .reserve { gap: 3px; margin: -4px 0; padding-inline: 2px; font-size: 0.8rem; white-space: nowrap }
  .gelato { gap: 3px; font-size: 0.8rem }
  .viewfinder { padding: 5px }
  .viewfinder figcaption { font-size: 0.8rem }
  .tour .print figcaption { font-size: 0.7rem }
}

@media (width < 420px) {
  main > header nav { gap: 0 }

  /* There's no room for a skill beside a group's name, so both headers take a second line. */
  .tour > header { flex-wrap: wrap; row-gap: 0 }
  .tour > header small { order: 1; width: 100%; line-height: 1.2 }
}

@keyframes flash { from { opacity: 1 } }
@keyframes develop { from { filter: sepia(1) blur(3px); opacity: 0 } }

@media (prefers-reduced-motion: reduce) {
  .flash, .print canvas { animation: none }
}
