.photo {
  display: block;
  width: 100%;
  aspect-ratio: 960 / 540;
}

.trees {
  stroke: #74b07c;
  stroke-width: 90;
  stroke-linecap: round;
}

.banner {
  fill: #fff;
  font: italic 900 34px var(--font-heading);
  letter-spacing: 10px;
  text-anchor: middle;
}

@media (width < 44rem) and (orientation: portrait) {
  .photo {
    aspect-ratio: var(--crowd-width) / 540;
  }
}
