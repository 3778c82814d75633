@import "stet/look";

@palette { color: #f08a3c; gray: warm }

body { margin: 0; }
canvas { display: block; width: 100%; }
