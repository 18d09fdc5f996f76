// The linear error model of a vehicle with one set of sensors. States are known by their indexes.
import ./matrix { Matrix, Term }

pub data Model {
  sources: List<Source>,
  motions: List<Motion> where not it.is_empty(),
  initial: List<Input>,  // Each is scaled by a random constant with a variance of 1.
  measurements: List<Measurement>,
  outputs: List<Term>,  // The accuracy is the root sum square of these.
}

// How the errors drift in some of the flight's phases.
pub data Motion {
  rates: Matrix,        // `rates.at(from, to)` is how fast one state drives another, per second.
  noises: List<Input>,  // Each is driven by white noise with a density of 1.
}

// A line of the error budget. The vehicle's own states have no sensor.
pub data Source { sensor: Text?, name: Text }

pub const vehicle_name = "(vehicle)"

pub fn Source.owner(self) -> Text { @sensor else vehicle_name }

pub fn Source.label(self) -> Text { "{@owner()}: {@name}" }

// How one independent random cause enters the states.
pub data Input { source: Size, terms: List<Term> }

// One number that a sensor measures at each fix of its signal.
pub data Measurement { source: Size, signal: Size, terms: List<Term>, sigma: F64 }

pub fn Model.size(self) -> Size { @motions[0].rates.width }

// Returns a matrix with a row for each input.
pub fn Model.rows(self, inputs: [Input]) -> Matrix {
  var rows = Matrix.zeros(inputs.size, @size())
  for row, input in inputs { rows.add_to_row(row, input.terms, 1.0) }
  rows
}

// Returns a matrix with a column for each output.
pub fn Model.output_columns(self) -> Matrix {
  var columns = Matrix.zeros(@size(), @outputs.size)
  for column, output in @outputs { columns.add(output.index, column, output.weight) }
  columns
}

// Returns the source of most of a state's initial error.
pub fn Model.source_of(self, state: Size) -> Source {
  own = @initial.filter(input => input.terms.any(term => term.index == state))
  largest = own.max_by(input => input.terms.sum(term => term.weight.abs()))
    else panic("a study gives each state a sigma")
  @sources[largest.source]
}

// Returns the weight that a measurement gives to each state.
pub fn Model.weights(self, measurement: Measurement) -> List<F64> {
  var weights = List.filled(@size(), 0.0)
  for term in measurement.terms { weights[term.index] += term.weight }
  weights
}
