import ../art/looks { Block, Fabrics, Look }
import ../art/patchwork { Patchwork, Swatch }

pub view LookPicker(edit look: Look) {
  <div class="look-picker">
    <Patchwork look={@look}/>
    <div class="swatches" role="group" aria-label="Block">
      for block in Block.all {
        <Choice label={block.label} offered={Look { ..@look, block }} look={edit @look}/>
      }
    </div>
    <div class="swatches" role="group" aria-label="Fabrics">
      for fabrics in Fabrics.all {
        <Choice label={fabrics.label} offered={Look { ..@look, fabrics }} look={edit @look}/>
      }
    </div>
  </div>
}

view Choice(label: Str, offered: Look, edit look: Look) {
  <button
    type="button"
    class="plain"
    title={label}
    aria-label={label}
    aria-pressed={@look == offered}
    on.click={@look = offered}
  >
    <Swatch look={offered}/>
  </button>
}
