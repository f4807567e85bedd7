// Asks Python's random.betavariate for draws. beta.py answers the port.
import glue

pub port Beta {
  // The same stream always gives the same draws. They're plain floats here, since draws.stet checks
  // them and can say what was wrong.
  draw(stream: Str, alpha: F64, beta: F64, count: Int) readonly within 60s
    -> ok(List<F64>) | failed(glue.LibraryError)
}
