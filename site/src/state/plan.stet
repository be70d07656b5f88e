// The basin and the withdrawals that are being discussed, and all that follows from them.
import ../rules/impact { Impact }
import ../rules/origins { Origins }
import ../rules/sample

pub var basin = sample.basin()

pub live impact = Impact(@basin, [])
pub live river = @impact.after
pub live origins = Origins(@river)
