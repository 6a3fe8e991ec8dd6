// The twelve volunteers, from left to right.
import ./chain { Length }
import ./cord { Knot }

// Long and short chains take turns, so that no two faces crowd each other, and so that the watch
// that answers is seldom the nearest one.
pub table Volunteer | title: Str | knot: Knot | first_length: Length {
  ada               | "Ada"      | 0          | 63
  basil             | "Basil"    | 1          | 27
  cora              | "Cora"     | 2          | 84
  dev               | "Dev"      | 3          | 36
  edith             | "Edith"    | 4          | 55
  felix             | "Felix"    | 5          | 20
  greta             | "Greta"    | 7          | 23
  hugo              | "Hugo"     | 8          | 73
  iris              | "Iris"     | 9          | 41
  jonah             | "Jonah"    | 10         | 96
  kiko              | "Kiko"     | 11         | 31
  leon              | "Leon"     | 12         | 48
}

// Everyone has a watch of their own, and it isn't the student's.
claim every who: Volunteer { who.knot != cord.middle }

claim every who: Volunteer {
  every other: Volunteer { who == other or who.knot != other.knot }
}
