// The chime that's being designed.
import ../rules/chime { Chime }

pub var current = Chime(:major_pentatonic, :aluminum)
pub live order = @current.order()
