// A quantity that varies along a strip, as a function of s, which is 0 at its start and 1 at its
// end.
pub data Quadratic { constant: F64, linear: F64 = 0.0, square: F64 = 0.0 }

pub fn Quadratic.at(self, s: F64) -> F64 { @constant + s * (@linear + s * @square) }
pub fn Quadratic.mean(self) -> F64 { @constant + @linear * 0.5 + @square * (1.0 / 3.0) }
