// Each animal faces right with its feet at the origin, and is about life size in centimeters.
import ../rules/animals { Species }

table body(species: Species) -> Str {
  :rat    => """
    M-14 0C-18 -10 -8 -15 1 -13L6 -12C5 -17 12 -17 11 -10L20 -4C16 -2 12 -2 9 -2L10 0H5L3 -2H-5
    L-4 0Z
    """
  :cat    => """
    M-22 0L-21 -12C-25 -22 -20 -29 -11 -29C-2 -27 6 -29 12 -30L15 -36V-44L21 -39H24L28 -44L29 -36
    L32 -31C30 -27 26 -26 23 -25C22 -20 19 -17 18 -14V-3L21 0H14L11 -14C4 -13 -4 -14 -10 -16
    L-16 -9L-17 -3L-14 0Z
    """
  :rabbit => """
    M-14 0C-21 -6 -18 -22 -4 -22C1 -22 4 -20 7 -21L9 -25C4 -30 1 -38 3 -41C7 -39 11 -32 12 -27
    C11 -33 12 -40 15 -42C18 -38 17 -31 16 -26C20 -24 23 -20 23 -17C21 -14 16 -13 14 -12L12 -3
    L16 0H8L6 -6L1 -4L4 0Z
    """
}

table tail(species: Species) -> Str {
  :rat    => "M-14 -3C-22 -1 -26 -9 -36 -6"
  :cat    => "M-20 -24C-34 -24 -28 -42 -37 -44"
  :rabbit => "M-19 -5v-0.1"
}

pub view Silhouette(species: Species) {
  <path
    class="tail"
    class.long={species == :cat}
    class.round={species == :rabbit}
    d={tail(species)}
  />
  <path fill="currentColor" d={body(species)}/>
}

pub view Portrait(species: Species) {
  <svg viewBox={if species == :rat { "-38 -28 60 38" } else { "-40 -48 78 50" }} aria-hidden="true">
    <Silhouette species={species}/>
  </svg>
}
