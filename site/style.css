@import "stet/look";

@palette { color: #d9480f; gray: warm }

/* A maze is always dark ink on light paper, even when the page around it is dark. */
:root {
  --paper: #fffdf8;
  --ink: #2b2540;
  --crayon: #ff8a4c;
  --entrance: #17875a;
  --exit: #2f62d8;
}
