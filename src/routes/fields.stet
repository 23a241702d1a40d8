// The 400 for a mistake that a route finds in a request's field, once its JSON has been read.
import error

// `field` is a path, such as `variants[0].name`, and the message reads on from it.
pub fn bad_field(field: Str, message: Literal) -> error.Error {
  error.with_field(error.bad_request("{message}"), field)
}
