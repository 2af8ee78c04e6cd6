.dish-mark {
  flex: none;
  width: 3rem;
  height: 3rem;
  border-radius: 50%;
  fill: none;
  stroke: currentColor;
  stroke-width: 1.8;
  stroke-linecap: round;
  stroke-linejoin: round;
}

.soup { color: light-dark(#7a4a21, #e6bd92); background: light-dark(#f5e8d6, #3b2c1c) }
.pickles { color: light-dark(#3f6b2f, #b3d69d); background: light-dark(#e6f0dc, #26351e) }
