@import "stet/look";

@palette { color: #c8402f; gray: warm }

main { position: fixed; inset: 0; overflow: hidden; background: #2b7f93; }
main > button { position: absolute; }
canvas { position: absolute; inset: 0; width: 100%; height: 100%; touch-action: none; outline: none; }
canvas.herding { cursor: none; }
