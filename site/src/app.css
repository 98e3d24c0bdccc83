.app {
  --margin: clamp(0.75rem, 2vw, 1.25rem);
  display: flex;
  flex-direction: column;
  height: 100dvh;
  outline: none;
}

.screen { position: relative; flex: 1; min-height: 0; overflow-y: auto; margin: 0; padding: 0 }
