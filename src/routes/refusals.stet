import error

// A 400 that names the part of the body that's at fault, as in "teams[1]".
pub fn bad_field(field: Str, take reason: error.Sentence) -> error.Error {
  error.with_field(error.bad_request(reason), field)
}
