import ./clues { Board }
import ./lung { Lung, column_of, row_of }

// A small picture of a lung's cells. All those of a size have one scale, so they can be compared.
pub view OutlinePicture(name: Str, usual: Lung) {
  live lung = (Board.parse(name) else panic("only a board is listed")).lung
  live top = @lung.cells.map(row_of).min() else 0
  live side = usual.width() + 2
  live x = F64(column_of(@lung.windpipe)) + 0.5
  live y = F64(@top + @lung.height() + 1) / 2.0

  <svg
    class="outline"
    aria-hidden="true"
    viewBox="{@x - F64(@side) / 2.0} {@y - F64(@side) / 2.0} {@side} {@side}"
  >
    <line x1={@x} y1={F64(@top) - 0.3} x2={@x} y2={row_of(@lung.windpipe)}/>
    for cell in @lung.cells {
      <rect x={column_of(cell)} y={row_of(cell)} width="1" height="1"/>
    }
  </svg>
}
