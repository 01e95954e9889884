@import "stet/look";

@palette { color: #ffc233; gray: warm }

body {
  margin: 0;
  background: #20140c;
}

.stage {
  position: fixed;
  inset: 0;
  width: 100%;
  height: 100%;
}
