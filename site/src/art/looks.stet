// A quilt's picture is a traditional block in a set of fabrics. It helps the helper tell the quilts
// apart, and has no bearing on the judging.
import json { Json }

pub table Block | label: Str      | faces_center: Bool {
  star          | "Sawtooth star" | false
  log_cabin     | "Log cabin"     | true
  pinwheel      | "Pinwheel"      | false
  geese         | "Flying geese"  | false
  churn_dash    | "Churn dash"    | false
  irish_chain   | "Irish chain"   | false
  orange_peel   | "Orange peel"   | false
  fan           | "Fan"           | true
  bear_paw      | "Bear's paw"    | true
  diamonds      | "Diamonds"      | false
  tulip         | "Tulip"         | false
  house         | "Schoolhouse"   | false
  pine          | "Pine tree"     | false
}

// The SVG paths of a block's pieces in each fabric, on a square of 12 units.
pub data Pieces { dark: Literal, medium: Literal, accent: Literal }

pub fn Block.pieces(self) -> Pieces {
  match self {
    :star => Pieces {
      dark: "M3 0L6 3L9 0V3H12L9 6L12 9H9V12L6 9L3 12V9H0L3 6L0 3H3Z",
      medium: "M3 3H9V9H3Z",
      accent: "M6 3L9 6L6 9L3 6Z",
    }
    :log_cabin => Pieces {
      dark: "M10.5 0H12V12H0V10.5H10.5Z M7.5 3H9V9H3V7.5H7.5Z",
      medium: "M9 1.5H10.5V10.5H1.5V9H9Z M1.5 1.5V9 M1.5 1.5H9 M3 3V7.5 M3 3H7.5",
      accent: "M4.5 4.5h3v3h-3Z",
    }
    :pinwheel => Pieces {
      dark: "M0 0H6V6Z M12 12H6V6Z",
      medium: "M12 0V6H6Z M0 12V6H6Z",
      accent: "M6 6L3 3V6Z M6 6L9 3H6Z M6 6L9 9V6Z M6 6L3 9H6Z",
    }
    :geese => Pieces {
      dark: "M2 4L6 0L10 4Z M2 12L6 8L10 12Z",
      medium: "M2 8L6 4L10 8Z",
      accent: "M0 0H1V12H0Z M11 0H12V12H11Z",
    }
    :churn_dash => Pieces {
      dark: "M4 1V4H1Z M8 1L11 4H8Z M11 8L8 11V8Z M1 8H4V11Z",
      medium: "M4 2.5H8V4H4Z M8 4H9.5V8H8Z M4 8H8V9.5H4Z M2.5 4H4V8H2.5Z",
      accent: "M6 4L8 6L6 8L4 6Z",
    }
    :irish_chain => Pieces {
      dark: "M0 0h2v2H0Z M10 0h2v2h-2Z M0 10h2v2H0Z M10 10h2v2h-2Z M4 4h4v4H4Z",
      medium: "M2 2h2v2H2Z M8 2h2v2H8Z M2 8h2v2H2Z M8 8h2v2H8Z",
      accent: "M5 5h2v2H5Z",
    }
    :orange_peel => Pieces {
      dark: "M0 0A6 6 0 0 1 6 6A6 6 0 0 1 0 0Z M6 6A6 6 0 0 1 12 12A6 6 0 0 1 6 6Z",
      medium: "M12 0A6 6 0 0 1 6 6A6 6 0 0 1 12 0Z M6 6A6 6 0 0 1 0 12A6 6 0 0 1 6 6Z",
      accent: "M5 6A1 1 0 0 1 7 6A1 1 0 0 1 5 6Z",
    }
    :fan => Pieces {
      dark: "M12 12H1A11 11 0 0 1 12 1Z",
      medium: "M12 12L1.5 8.6A11 11 0 0 1 3.1 5.5Z M12 12L5.5 3.1A11 11 0 0 1 8.6 1.5Z",
      accent: "M12 12H8A4 4 0 0 1 12 8Z",
    }
    :bear_paw => Pieces {
      dark: "M4 4H11V11H4Z",
      medium: "M4 4V.5L7.5 4V.5L11 4Z M4 4H.5L4 7.5H.5L4 11Z",
      accent: "M7.5 7.5H11V11H7.5Z M11 11h1v1h-1Z",
    }
    :diamonds => Pieces {
      dark: "M6 0L12 6L6 12L0 6Z",
      medium: "M3 3H9V9H3Z",
      accent: "M6 3L9 6L6 9L3 6Z",
    }
    :tulip => Pieces {
      dark: "M3 1.5L6 4L9 1.5V5L7 7H5L3 5Z",
      medium: "M5.7 7h.6v4h-.6Z M5.7 11Q2 11 2 7.5Q5 7.5 5.7 11Z M6.3 11Q10 11 10 7.5Q7 7.5 6.3 11Z",
      accent: "M6 1L7.5 2.75L6 4L4.5 2.75Z",
    }
    :house => Pieces {
      dark: "M1 5.5L3.5 2.5H7V1.2H8.2V2.5H8.5L11 5.5Z",
      medium: "M2 5.5H10V11H2Z",
      accent: "M3.2 7.2h2V11h-2Z M6.7 7.2h2v2h-2Z",
    }
    :pine => Pieces {
      dark: "M6 4.5L11 9.5H1Z M6 .8L8.8 4H3.2Z",
      medium: "M4.7 4H7.3L10 6.8H2Z",
      accent: "M5 9.5h2v2H5Z",
    }
  }
}

pub table Fabrics | label: Str | ground: Literal | dark: Literal | medium: Literal
    | accent: Literal {
  indigo     | "Indigo"      | "#f4efe2" | "#1f3563" | "#6d93c4" | "#d9a441"
  turkey_red | "Turkey red"  | "#faf3e6" | "#a32330" | "#d9705f" | "#2f5d4a"
  amish      | "Amish"       | "#1d1b2b" | "#b02a5b" | "#22808a" | "#e7a63a"
  garden     | "Garden"      | "#f8f4e8" | "#c9486b" | "#6b9459" | "#f0c04c"
  autumn     | "Autumn"      | "#f3e4c6" | "#82361d" | "#d5822c" | "#5f6b2f"
  sea_glass  | "Sea glass"   | "#f1f6f2" | "#17636f" | "#7cc2b8" | "#f08f70"
  feedsack   | "Feedsack"    | "#fffaf0" | "#5d9bc7" | "#f0a3b1" | "#f5d565"
  plum       | "Plum"        | "#f3ebef" | "#532a5e" | "#a878ad" | "#b5bd55"
  forest     | "Forest"      | "#efe9d6" | "#20483a" | "#72995f" | "#a8482c"
  modern     | "Modern gray" | "#eeece8" | "#34373d" | "#e2b127" | "#d9553f"
}

pub data Look { block: Block = :star, fabrics: Fabrics = :indigo }
pub Look is Json

// The lists' sizes have no common factor, so a run of numbers uses every pair before it repeats
// one.
pub fn look_for(number: Size) -> Look {
  Look {
    block: Block.all[number % Block.all.size],
    fabrics: Fabrics.all[number % Fabrics.all.size],
  }
}

expect Set.of(List.filled_by(130, index => look_for(101 + index))).size == 130
