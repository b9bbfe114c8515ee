// Packs a fishing boat's daily report into satellite messages, and reads them back.

import ./src/haul_digits
import ./src/hauls
import ./src/tables
