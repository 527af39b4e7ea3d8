@import "stet/look";

@palette { color: #f2b63d }

.stage { display: block; width: 100%; aspect-ratio: 1360 / 630; }
