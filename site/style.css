@import "stet/look";

@palette { color: #6fdc8c }

body {
  margin: 0;
  background: #030b0e;
}

main {
  display: grid;
  height: 100dvh;
}

.eyepiece {
  position: relative;
  overflow: hidden;
}
