.scene { overflow: hidden; border-radius: 18px; background: #f1dba9; user-select: none }
.scene > svg { display: block; width: 100%; max-height: var(--scene-height); overflow: visible }
.overlay { pointer-events: none }
text { text-anchor: middle; font-weight: 700 }

.boardwalk { fill: none; stroke: #c9975f; stroke-width: 50; stroke-linejoin: round; stroke-linecap: square }
.boardwalk.edge { stroke: #9a6a3a; stroke-width: 57 }
.boardwalk.gaps { stroke: #9a6a3a80; stroke-dasharray: 0 25 2 10 2 10 2 10 2 10 2 25; stroke-linecap: butt }
.stop { fill: #7a5029; transition: opacity .3s }
.stop.covered { opacity: 0 }
.stop text { fill: #fff6e3; font-size: 15px }

.sand { fill: #fffbeab8; transition: fill .2s }
.patch.orange .sand { fill: #ffcf9eb0 }
.patch.blue .sand { fill: #c9e2ffc4 }
.half text { fill: #fff; font-size: 19px }
.patch.orange .half { fill: #a84700 }
.patch.blue .half { fill: #1b4fae }
.patch { cursor: pointer; outline: none }
.patch:hover .sand { filter: brightness(1.04) }
.cursor { fill: none; stroke: #2b2016; stroke-width: 2.5 }
.patch:focus-visible .cursor { stroke-width: 4 }
.mark { fill: #6b5433; font-size: 18px; text-anchor: end }
.mark.exact { fill: #2b2016; font-size: 29px; translate: -2px 4px }
.peg { fill: #4a3524 }
.buys { transition: fill .3s }
.buys.rosa { fill: var(--rosa) }
.buys.milo { fill: var(--milo) }
.letter { fill: #fff; font-size: 17px }
.maybe { fill: none; stroke: #b89a6290; stroke-width: 1.2; stroke-dasharray: 3 3 }

.divide { stroke: #4a3524; stroke-width: 2; opacity: .8 }
.divide.declined { stroke-dasharray: 3 6; stroke-linecap: round }
.outline { fill: none; stroke-width: 4.5; stroke-linecap: round }
.outline.orange { stroke: var(--orange) }
.outline.blue { stroke: var(--blue); stroke-dasharray: 11 9.25 }
.phantom { opacity: .5 }
.rolling { animation: roll-in .6s .15s ease-in-out both }
.treat { opacity: 0; animation: float-up 2.2s ease-out }

@keyframes roll-in { to { translate: 0 0 } }
@keyframes float-up {
  from { scale: .3 }
  20%, 70% { opacity: 1 }
  to { translate: 0 -90px; scale: 1.4 }
}

@media (prefers-reduced-motion: reduce) {
  .rolling, .treat { animation-duration: 0s; animation-delay: 0s }
}

/* On a tall, narrow screen, the beach stays in sight while the rest scrolls under it. */
@media (max-width: 60rem) and (min-height: 36rem) {
  .scene { position: sticky; top: 0; z-index: 1; box-shadow: 0 0 0 .4rem var(--paper) }
}

/* High contrast leaves a drawing's colors alone, so the sand that they're meant for has to stay too. */
@media (forced-colors: active) {
  .scene { --paper: Canvas; forced-color-adjust: none }
}
