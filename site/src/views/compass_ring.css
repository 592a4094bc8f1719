/* geometry/compass_layout.stet places the compass, and gives the sizes that are variables here. */
.compass {
  position: absolute;
  z-index: 1;
  display: grid;
  grid-template: repeat(3, var(--button-width)) / repeat(3, var(--button-width));
  grid-template-areas: ". north ." "west hub east" ". south .";
  padding: var(--ring-padding);
  translate: -50% -50%;
  border-radius: 50%;
  background: #171013;
  box-shadow: 0 0 0 1px #ffffff30, 0 10px 36px #000c;
  animation: open 0.12s ease-out;
}

@keyframes open { from { opacity: 0; } }

button { display: flex; align-items: center; justify-content: center; border-radius: 99px; cursor: pointer; }
.hub { grid-area: hub; z-index: 1; font-size: 1.2rem; font-weight: 700; }
.hub.aside { background: #171013; box-shadow: 0 0 0 1px #ffffff70; }

/* This lies unseen over the plate's cell that opened the compass, and under the buttons. */
.second-tap {
  position: absolute;
  z-index: -1;
  grid-area: hub;
  place-self: center;
  aspect-ratio: 1;
  border-radius: 50%;
  cursor: pointer;
}

.point { color: var(--tint); background: color-mix(in srgb, var(--tint) 20%, transparent); font-size: 1.3rem; }
.point:hover { background: color-mix(in srgb, var(--tint) 38%, transparent); }
.point[aria-pressed="true"] { color: var(--night); background: var(--tint); }
.point.crossed-off {
  color: #ffffff60;
  background: linear-gradient(45deg, #ffffff0c 48%, #ffffff50 48% 52%, #ffffff0c 52%);
}
.point.forbidden { position: relative; color: #ffffff60; border: 1.5px dashed #ffffff70; background-color: transparent; }
.slip {
  position: absolute;
  top: -5px;
  right: -5px;
  display: flex;
  padding: 2px;
  border-radius: 4px;
  color: var(--night);
  background: var(--chalk);
  font-size: 0.7rem;
}

.north { grid-area: north; }
.east { grid-area: east; rotate: 90deg; }
.south { grid-area: south; rotate: 180deg; }
.west { grid-area: west; rotate: 270deg; }

.mode {
  position: absolute;
  top: calc(100% + var(--cross-off-gap));
  left: 50%;
  translate: -50% 0;
  gap: 6px;
  padding: 7px 14px;
  font-size: 0.82rem;
  white-space: nowrap;
  background: #171013f2;
  box-shadow: 0 0 0 1px #ffffff30;
}
.mode[aria-pressed="true"] { color: var(--night); background: var(--chalk); }

/* Forced colors drop tints and gradients, so here each state has a shape, in the system's colors. */
@media (forced-colors: active) {
  .compass .point, .compass .point[aria-pressed] {
    forced-color-adjust: none;
    color: ButtonText;
    background: ButtonFace;
    border: 2px solid;
  }
  .compass .point.chosen { color: HighlightText; background: Highlight; border-color: Highlight; }
  .compass .point.forbidden { border-style: dashed; }
  .compass .point.crossed-off {
    color: GrayText;
    background: linear-gradient(45deg, ButtonFace 47.5%, ButtonText 47.5% 52.5%, ButtonFace 52.5%);
  }
  .point:focus-visible { outline-color: Highlight; }
  .slip { color: ButtonFace; background: ButtonText; }
  .mode[aria-pressed="true"] { color: HighlightText; background: Highlight; }
}
