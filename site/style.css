@import "stet/look";

@palette { color: #2a5bd7 }

#sky { display: block; width: 100%; height: 100dvh }
