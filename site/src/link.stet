// The code that names a piece in a link, such as "virtuoso-42".
import ./design { Design, Number }
import ./level { Level }

pub fn code_of(design: Design) -> Text { "{design.level.name}-{design.number}" }

pub fn design_of(code: Str) -> Design? {
  (level, some(number)) = code.cut('-') else return none
  Design { level: try Level.from_name(level), number: try Number.of(try number.to_int()) }
}
