/* It's wide enough for a second tap that lands a fingertip away from the first. */
.shield {
  position: fixed;
  z-index: 1;
  width: 80px;
  height: 80px;
  border-radius: 50%;
  translate: -50% -50%;
  touch-action: manipulation;
  user-select: none;
  -webkit-tap-highlight-color: transparent;
}
