/* A mouthful shows in the belly only once its lump has come down the snout. */
.eaten { animation: settle 0.4s 1.3s backwards; }

@keyframes settle { from { opacity: 0; } }
