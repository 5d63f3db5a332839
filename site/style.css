@import "stet/look";

@palette { color: #f4c152 }

:root { color-scheme: dark; }
body { margin: 0; background: #1b1640; }
svg[role="img"] { display: block; }
.floor { fill: #1b1640; }
