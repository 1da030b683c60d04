import ../rules/gear { Circuit, Color, Id }
import ../rules/paperwork { Entry }
import ../rules/power { Power }

// Black is lightened so that it shows against the dark rack.
pub table of_jacket(color: Color) -> Literal {
  :black  => "#6b7280"
  :gray   => "#a8b0bb"
  :white  => "#f1f5f9"
  :blue   => "#4f9cff"
  :green  => "#4ade80"
  :yellow => "#fde047"
  :orange => "#fb923c"
  :red    => "#f45b5b"
  :purple => "#c084fc"
}

const circuit_colors: List<Literal> = ["#22b8cf", "#f06595", "#94c11f", "#9775fa", "#d9915b"]

pub fn of_circuit(circuits: [Circuit], id: Id?) -> Literal {
  at = circuits.find_where(circuit => circuit.id == id) else 0
  circuit_colors[at % circuit_colors.size]
}

// Power cords are mostly black, so they take their circuit's color instead.
pub fn of_cable(entry: Entry, supplied: Power) -> Literal {
  bundle = entry.owned else return "#fbbf24"
  if bundle.kind != :power { return of_jacket(bundle.color) }
  of_circuit(supplied.circuits, supplied.strip(entry.need.to.item.device.id)?.root_circuit)
}
