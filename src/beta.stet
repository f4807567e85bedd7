// Asks Python's random.betavariate for draws. beta.py answers the port.
import glue

pub port Beta {
  // The same stream always gives the same draws. They're plain floats here, since draws.stet checks
  // them and can say what was wrong. A time limit here would keep running while the program is
  // suspended, so draws.stet has that too.
  draw(stream: Str, alpha: F64, beta: F64, count: Int) readonly within forever
    -> ok(List<F64>) | failed(glue.LibraryError)
}
