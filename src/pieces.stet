// What the two kinds of piece have in common. A piece is one request's worth of temperatures or of
// observations, and is saved whole or not at all.
import json { Json }
import server/http
import ./region { Celsius }

// Other writers wait while a piece is saved.
pub const max_size = 10_000

// The largest piece needs more than a request's usual limits.
pub const route_options = http.Options { max_body: 2 << 20, cpu: 1s }

// Tells a feed what its piece did.
pub data Receipt is Json { added: Int = 0, corrected: Int = 0, unchanged: Int = 0 }

pub fn Receipt.count(edit self, stored: Celsius?, posted: Celsius) {
  match stored {
    none => @added += 1
    some(celsius) if celsius == posted => @unchanged += 1
    some(_) => @corrected += 1
  }
}
