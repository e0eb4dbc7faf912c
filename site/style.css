@import "stet/look";

@palette { color: #1f6f8b; gray: warm }

main {
  height: 100dvh;
}

canvas {
  display: block;
  width: 100%;
  height: 100%;
}
