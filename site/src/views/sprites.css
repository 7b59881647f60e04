.cart.rosa { --paint: var(--rosa) }
.cart.milo { --paint: var(--milo) }
.shadow { fill: #3b241040 }
.frame { fill: none; stroke: #4a3524; stroke-width: 2.5; stroke-linecap: round }
.window { fill: #e9cfa3 }
.sign { fill: #4a3524; stroke: #fffdf7; stroke-width: 1.5 }
.paint { fill: var(--paint) }
.canvas { fill: #fffdf7 }
.wheel { fill: #fffdf7; stroke: #4a3524; stroke-width: 3 }
.cart text { fill: #fff; font-size: 14px; font-weight: 700; text-anchor: middle }

.sunbather { animation: lie-down .35s cubic-bezier(.3, 1.5, .6, 1) }
.towel-0 { --towel: #f2695c; --swimsuit: #fff }
.towel-1 { --towel: #4fb3d9; --swimsuit: #ffd43b }
.towel-2 { --towel: #ffcf4a; --swimsuit: #d6336c }
.towel-3 { --towel: #a78bda; --swimsuit: #fff }
.towel-4 { --towel: #7cc98f; --swimsuit: #25476a }
.skin-0 { --skin: #f9d3b4 }
.skin-1 { --skin: #7a4a2b }
.skin-2 { --skin: #c68a5b }
.towel { fill: var(--towel) }
.stripes { stroke: #ffffffb0; stroke-width: 2 }
.limbs { stroke: var(--skin); stroke-width: 3; stroke-linecap: round }
.swimsuit { fill: var(--swimsuit) }
.head { fill: var(--skin) }
.shades { stroke: #222; stroke-width: 2; stroke-linecap: round }

.wafer { fill: #d9a35f; stroke: #9a6a3a }
.scoop { stroke: #fff; stroke-width: 1.5 }
.flavor-0 { fill: #f783ac }
.flavor-1 { fill: #63e6be }
.flavor-2 { fill: #8a5a3b }

.sea path { animation: lap 6s ease-in-out infinite alternate }
.sea .wet { fill: #e2c58f; animation-delay: -1s }
.sea .shallows { fill: #7fd3d8; stroke: #fff; stroke-width: 5 }
.sea .deep { fill: #3cb0c9; animation-direction: alternate-reverse }

@keyframes lie-down { from { scale: .2; opacity: 0 } }
@keyframes lap { to { translate: 26px 4px } }

@media (prefers-reduced-motion: reduce) {
  .sunbather, .sea path { animation: none }
}
