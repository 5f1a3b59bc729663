@import "stet/look";

@palette { color: #0a8f86; gray: warm }

:root {
  color-scheme: light;
  --ink: #262238;
  --paper: #fff7e3;
  --bike: #12d0bd;
  --amber: #ffc93c;
}

/* A latch has the same color wherever it's shown. */
.tight { --state: #6fe39a }
.rattling { --state: #ffa23a }
.open { --state: #ff6f91 }

main { position: fixed; inset: 0; overflow: hidden }
