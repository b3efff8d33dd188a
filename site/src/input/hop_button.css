/* Only a touch screen needs this, since a keyboard has its own key. */
.hop {
  display: none;
  height: 3.3rem;
  padding-inline: 1.5rem;
  font-size: 1.1rem;
  font-weight: 700;
  touch-action: none;
  user-select: none;
}

@media (any-pointer: coarse) {
  .hop { display: block }
}

@media (width < 40rem) {
  .hop { flex: 1; padding-inline: 0 }
}
