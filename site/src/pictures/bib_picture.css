.digit,
.under-cover {
  fill: none;
  stroke: #17181c;
  stroke-width: 4.6;
}

.under-cover {
  stroke-width: 3;
}
