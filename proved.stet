// No code calls these proofs, so this file keeps them in the package.

import ./planning/progress
