import ../rules/ribbons { Ribbon }

const pleat_count = 20

table Style | color: Literal | mark: Str {
  first     | "#2452b0"      | "1st"
  second    | "#c42f3b"      | "2nd"
  third     | "#e0a91c"      | "3rd"
  mention   | "#3c8a58"      | "HM"
  best      | "#6e35a3"      | "Best"
  special   | "#d4588f"      | "★"
}

fn style_of(ribbon: Ribbon) -> Style {
  match ribbon {
    :place(_, 1) => :first
    :place(_, 2) => :second
    :place(_, 3) => :third
    :place(_, _) => :mention
    :best_of_show => :best
    :special(_) => :special
  }
}

// A ribbon that nobody has is drawn faded.
pub view Rosette(ribbon: Ribbon, is_faded: Bool = false) {
  style = style_of(ribbon)

  <svg
    class="rosette {style.name}"
    class.faded={is_faded}
    viewBox="-32 -32 64 100"
    fill={style.color}
    aria-hidden="true"
  >
    <path d="M-15 10L-26 62L-15 56L-8 67L3 14Z"/>
    <path d="M15 10L26 62L15 56L8 67L-3 14Z"/>
    <path class="shade" d="M15 10L26 62L15 56L8 67L-3 14Z"/>
    for pleat in 0..pleat_count {
      <path
        class="pleat"
        d="M0 0L-4.6 -28L0 -31.5L4.6 -28Z"
        transform="rotate({pleat * 360 / pleat_count})"
      />
    }
    <circle class="face" r="19"/>
    <text y="5">{style.mark}</text>
  </svg>
}
