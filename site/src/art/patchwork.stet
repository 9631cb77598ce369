import ./looks { Look }

const block_size = 12
const border = 4

// A whole quilt, with its border and binding. A small picture is clearer with two blocks across.
pub view Patchwork(look: Look, across: Int = 4) {
  live size = across * block_size + 2 * border

  <svg class="patchwork" viewBox="0 0 {@size} {@size}" aria-hidden="true">
    <rect width={@size} height={@size} rx="1" fill={look.fabrics.medium}/>
    <Band size={@size} inset={0.6} fill={look.fabrics.dark}/>
    <Band size={@size} inset={1.9} class="stitches"/>
    <Band size={@size} inset={3.2} fill={look.fabrics.accent}/>
    for row in 0..across {
      for column in 0..across {
        <PiecedBlock look={look} row={row} column={column} across={across}/>
      }
    }
  </svg>
}

view Band(size: Int, inset: F64, ...rect) {
  side = F64(size) - 2.0 * inset
  <rect x={inset} y={inset} width={side} height={side} .../>
}

view PiecedBlock(look: Look, row: Int, column: Int, across: Int) {
  (x, y) = (border + column * block_size, border + row * block_size)
  turn = if look.block.faces_center {
    turn_to_center(row < across / 2, column < across / 2)
  } else {
    0
  }

  <g transform="translate({x} {y}) rotate({turn} 6 6)">
    <Pieces look={look} is_swapped={(row + column) % 2 == 1 and not look.block.faces_center}/>
    <path class="stitches" d="M6 0L12 6L6 12L0 6Z M0 0L12 12 M12 0L0 12"/>
  </g>
}

// One block by itself, to choose from.
pub view Swatch(look: Look) {
  <svg class="patchwork" viewBox="0 0 12 12" aria-hidden="true"><Pieces look={look}/></svg>
}

view Pieces(look: Look, is_swapped: Bool = false) {
  (pieces, fabrics) = (look.block.pieces(), look.fabrics)

  <g class="seams">
    <rect width="12" height="12" fill={fabrics.ground}/>
    <path d={pieces.dark} fill={if is_swapped { fabrics.medium } else { fabrics.dark }}/>
    <path d={pieces.medium} fill={if is_swapped { fabrics.dark } else { fabrics.medium }}/>
    <path d={pieces.accent} fill={fabrics.accent}/>
  </g>
}

// A block is drawn facing its bottom right corner.
table turn_to_center(is_top: Bool, is_left: Bool) -> Int {
  true  | true  => 0
  true  | false => 90
  false | false => 180
  false | true  => 270
}
