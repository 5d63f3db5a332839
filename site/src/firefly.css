.firefly { transition: translate 0.09s ease-out; pointer-events: none; }
