/* It's wider than a fingertip, since a second tap is seldom on quite the same pixel. */
.shield { position: fixed; z-index: 2; width: 64px; height: 64px; translate: -50% -50%; border-radius: 50%; touch-action: manipulation }
