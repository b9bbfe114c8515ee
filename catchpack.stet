// Packs a fishing boat's daily report into satellite messages, and reads them back.

import ./src/hauls
import ./src/message
import ./src/tables
