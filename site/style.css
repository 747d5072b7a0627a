@import "stet/look";

@palette { color: #2f7d3b; gray: warm }

:root {
  --stage: #142026;
  --chalk: #c3d0d6;
}

/* Each shaft has a color, on the drawing and wherever its letter comes up. */
.shaft-0 { --paint: #f6c445; }
.shaft-1 { --paint: #54b8ee; }
.shaft-2 { --paint: #f5875f; }
.shaft-3 { --paint: #6fd08c; }
.shaft-4 { --paint: #c29bf5; }
.shaft-5 { --paint: #f591bd; }
.shaft-6 { --paint: #55d9d0; }
.planet { --paint: #d5dade; }
.loose { --paint: #938e85; }
.held { --paint: #66737b; }
