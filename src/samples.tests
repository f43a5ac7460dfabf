// Avenues that the tests share.
import ./avenue { Avenue }

pub const alder_json: Str = embed "../examples/alder.json"

pub fn alder() -> Avenue {
  avenue.read(alder_json) catch e { panic("{e.message}") }
}
