@import "stet/look";

@palette { color: #f0c446; gray: warm }

main { position: fixed; inset: 0; overflow: hidden }

canvas { position: absolute; inset: 0; width: 100%; height: 100%; touch-action: none; cursor: pointer }
