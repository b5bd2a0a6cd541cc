.scene { position: relative; overflow: hidden }
svg { position: absolute; inset: 0; width: 100%; height: 100% }
