@import "stet/look";

@palette { color: #6d6be8 }

#scene { display: block; width: 100%; height: 100dvh }
