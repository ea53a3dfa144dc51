// This brings the package's public modules together, so that queue.stet's claims about who may use
// the card's ring are checked against all of them. The package's users can't import it.

import ./shortq
import ./simulated
