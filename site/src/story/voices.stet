// Each self has a name and a color, by which the reader tells its column and its figure.

pub table Voice | title: Str | color: Literal {
  amber         | "Amber"    | "#ffc266"
  rose          | "Rose"     | "#ff94b8"
  jade          | "Jade"     | "#6fe3b8"
  iris          | "Iris"     | "#b3a6ff"
}
