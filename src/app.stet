// The state of the interface, and what the director can do to it.
import ./route { Street }

pub data App { streets: List<Street>, row: Size = 0 }
