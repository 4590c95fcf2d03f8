.brackets {
  width: 18cqw;
  height: 12cqw;
  border: 3px solid #ffd23f;
  mask: conic-gradient(at 20px 20px, #0000 75%, #000 0) 0 0 / calc(100% - 20px) calc(100% - 20px);
  animation: focus 0.9s ease-out;
}

@keyframes focus {
  from {
    scale: 1.7;
    opacity: 0.2;
  }
}

.time-left {
  position: absolute;
  inset: auto 0 0;
  height: 7px;
  background: #ffd23f;
  animation: run-out linear forwards;
}

@keyframes run-out {
  to {
    scale: 0 1;
  }
}

.to-copy {
  font: 700 5.4cqw / 1.5 var(--font-digits);
}

@media (width < 44rem) and (orientation: portrait) {
  .viewfinder:not(.copying) {
    aspect-ratio: var(--crowd-width) / 540;
  }

  .viewfinder.copying {
    aspect-ratio: auto;
  }

  .to-copy {
    font-size: 8cqw;
  }
}
