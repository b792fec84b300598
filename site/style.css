@import "stet/look";

@palette { color: #1173cf }

main { position: fixed; inset: 0; }
canvas { display: block; width: 100%; height: 100%; }
