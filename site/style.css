@import "stet/look";

@palette { color: #b8401f; gray: warm }

main { height: 100dvh }

canvas { display: block; width: 100%; height: 100% }
